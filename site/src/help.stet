// The rules, as a player reads them.
import browser
import widgets/dialog
import ./canvas { keep_painted }
import ./casting { total_delay }
import ./paint/demonstration { paint_demonstration }
import ./position { max_turns }
import ./score { catches_to_win }

pub view Help(on.close, children: view()) {
  <dialog.Dialog class="help" aria-label="The rules" on.close={on.close()}>
    <h2 tabindex="-1" autofocus>"Program notes"</h2>
    <canvas
      role="img"
      aria-label="A dancer goes round a rival, and catches her between herself and the shadow that she left behind."
      on.mount={await keep_painted(element, paint_demonstration)}
    ></canvas>
    <ol>
      <li>
        <b>"Move one dancer"</b>
        " one or two squares along a row, a column or a diagonal. She may leap over anyone. Her partners pause."
      </li>
      <li>
        <b>"All your shadows then advance."</b>
        " Each repeats its dancer's steps and pauses, 1, 2 or 3 of your cues late. Her tag says which, and the dotted arrows show what's to come. A shadow that's left behind wears her initial."
      </li>
      <li>
        <b>"A ribbon joins a dancer to her own shadow"</b>
        " when they're in line. Any rival between them is caught, and leaves. You can't land on a dancer or on a rival's ribbon."
      </li>
      <li>
        <b>"{catches_to_win} catches win."</b>
        " Otherwise the curtain falls after {max_turns / 2} cues each, or when a troupe can't move, and whoever has more catches wins."
      </li>
      <li>
        <b>"Roses break a tie."</b>
        " After each of your cues, you get one for each dancer that you have in the four lit squares."
      </li>
    </ol>
    <p>
      "A star marks a move that catches. A broken red ring marks one that lets your rival catch."
    </p>
    <p>
      <b>"Cast your own troupe"</b>
      " from New match. The stage starts empty, and the troupes take turns to bring on a dancer. Choose her delay, 1, 2 or 3, and then an empty square: Sun uses row 1, and Moon row 5 or 6. A troupe's four delays add up to exactly {total_delay}, since short ones are stronger. Entrances cost no cues and earn no roses, and after the eighth Sun has the first cue. “Surprise me” makes the rest of them at random."
    </p>
    <p>
      <b>"Change places"</b>
      " after a match, for a return match from the other side. Each of you keeps her delays, and her starting squares turn with the stage. Sun still uses only row 1, so a dancer from row 5 takes the nearest spare square there."
    </p>
    <details>
      <summary>"Keys"</summary>
      <p>"Tab to the stage, pick a square with the arrow keys, and press Enter."</p>
      children()
    </details>
    <footer><button class="primary" on.click={on.close()}>"Close"</button></footer>
  </dialog.Dialog>
}
