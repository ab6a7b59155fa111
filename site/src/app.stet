import icons { Icon }
import widgets/toasts
import ./ballet
import ./cast { Troupe }
import ./controls { BalletControls, GameControls }
import ./cue_sheet { CueSheet }
import ./game
import ./new_match { NewMatch }
import ./opponent
import ./orchestra { SoundButton }
import ./prompter { Prompter, Surtitles }
import ./rehearsals { Rehearsals }
import ./stage { Stage }

type Overlay = nothing | new_match | rehearsals

var overlay = Overlay.nothing

view Page() {
  <div class="house dark">
    <Masthead/>
    <main>
      <div class="center">
        <Stage/>
        if ballet.show is some(show) {
          <Surtitles show={show}/>
          <BalletControls/>
        } else {
          <Prompter/>
          <GameControls/>
        }
      </div>
      for troupe in Troupe.all {
        if ballet.show is some(show) {
          position = show.positions[ballet.turn]
          <CueSheet
            position={position}
            troupe={troupe}
            turns_left={position.turns_left()}
            player=""
          />
        } else {
          <PlayersSheet troupe={troupe}/>
        }
      }
    </main>
    <toasts.ToastList/>
    match @overlay {
      :nothing => {}
      :rehearsals => <Rehearsals on.close={@overlay = :nothing}/>
      :new_match => <NewMatch on.close={@overlay = :nothing}/>
    }
  </div>
}

view Masthead() {
  <header>
    <h1>"Your Shadow Is Late"</h1>
    <div class="controls">
      <button class="ghost" on.click={@overlay = :new_match}>
        <Icon name={icons.drama}/>"New match"
      </button>
      <button class="ghost" on.click={@overlay = :rehearsals}>
        <Icon name={icons.footprints}/>"Rehearsals"
      </button>
      <SoundButton/>
    </div>
  </header>
}

view PlayersSheet(troupe: Troupe) {
  live player = match game.opponent {
    none => ""
    some(rival) => if rival.troupe == troupe { "The {rival.level.title}" } else { "You" }
  }

  <CueSheet position={game.position} troupe={troupe} turns_left={game.turns_left} player={@player}>
    if game.opponent?.troupe == troupe and opponent.last_choice is some(choice) {
      <p class="search">
        "She weighed {choice.positions_seen.with_commas()} positions with their queues, "
        "{choice.depth.with_noun("turn", "turns")} ahead."
      </p>
    }
  </CueSheet>
}
