import ./cast { Troupe }
import ./cue_sheet { CueSheet }
import ./game
import ./prompter { Prompter }
import ./stage { Stage }

view Page() {
  <div class="house dark">
    <header>
      <h1>"Your Shadow Is Late"</h1>
    </header>
    <main>
      <div class="center"><Stage/><Prompter/></div>
      for troupe in Troupe.all { <CueSheet position={game.position} troupe={troupe}/> }
    </main>
  </div>
}
