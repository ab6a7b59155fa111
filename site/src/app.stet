import icons { Icon }
import widgets/shortcuts
import widgets/toasts
import widgets/tooltips
import ./ballet
import ./cast { Troupe }
import ./commands
import ./controls { BalletControls, GameControls }
import ./cue_sheet { CueSheet }
import ./game
import ./help { Help }
import ./new_match { NewMatch }
import ./opponent
import ./orchestra { SoundButton }
import ./playhead { position_at }
import ./presses
import ./prompter { Prompter, Surtitles }
import ./rehearsals { Rehearsals }
import ./sharing { UncopiedLink }
import ./speakers { Speakers, WebAudio }
import ./stage { Stage }

with Speakers = WebAudio {}

view Page() {
  <div class="house dark" on.keydown={commands.press(event)} on.mount={presses.guard()}>
    <Masthead/>
    <main>
      <div class="center">
        <Stage/>
        if ballet.show is some(show) {
          <Surtitles show={show}/>
          <BalletControls/>
        } else {
          <Prompter/>
          <GameControls/>
        }
      </div>
      for troupe in Troupe.all {
        if ballet.show is some(show) {
          position = position_at(show, ballet.shown_playhead)
          <CueSheet
            position={position}
            waiting={[]}
            troupe={troupe}
            turns_left={position.turns_left()}
            player=""
          />
        } else {
          <PlayersSheet troupe={troupe}/>
        }
      }
    </main>
    <tooltips.Tooltips/>
    <toasts.ToastList/>
    if commands.overlay is some(overlay) { <OpenDialog overlay={overlay}/> }
  </div>
}

view OpenDialog(overlay: commands.Overlay) {
  match overlay {
    :new_match => <NewMatch on.close={commands.close()}/>
    :rehearsals => <Rehearsals on.close={commands.close()}/>
    :help => <Help on.close={commands.close()}><shortcuts.Sheet commands={commands.all}/></Help>
    :uncopied_link(link) => <UncopiedLink link={link} on.close={commands.close()}/>
  }
}

view Masthead() {
  <header>
    <h1>"Your Shadow Is Late"</h1>
    <div class="controls">
      <button class="ghost" on.click={commands.open(:new_match)}>
        <Icon name={icons.drama}/>"New match"
      </button>
      <button class="ghost" on.click={commands.open(:rehearsals)}>
        <Icon name={icons.footprints}/>"Rehearsals"
      </button>
      <button class="ghost" on.click={commands.open(:help)}>
        <Icon name={icons.book_open}/>"How to play"
      </button>
      <SoundButton/>
    </div>
  </header>
}

view PlayersSheet(troupe: Troupe) {
  live player = match game.opponent {
    none => ""
    some(rival) => if rival.troupe == troupe { "The {rival.level.title}" } else { "You" }
  }

  <CueSheet
    position={game.position}
    waiting={game.performance.casting?.waiting() else []}
    troupe={troupe}
    turns_left={game.turns_left}
    player={@player}
  >
    if game.opponent?.troupe == troupe and opponent.last_choice is some(choice) {
      <p class="search">
        "She weighed {choice.positions_seen.with_commas()} positions with their queues, "
        "{choice.depth.with_noun("turn", "turns")} ahead."
      </p>
    }
  </CueSheet>
}
