// A troupe's score, and the queue of each of its shadows. Both troupes' sheets always show.
import icons { Icon }
import ./cast { Role, Troupe }
import ./dancer { Dancer }
import ./narration { describe_step }
import ./position { Position }
import ./spot { Step, pause }

// `waiting` has the dancers of both troupes who are yet to enter, in their order.
pub view CueSheet(
  position: Position,
  waiting: [Role],
  troupe: Troupe,
  turns_left: Int,
  player: Str,
  children: view(),
) {
  live tally = position.score.of(troupe)
  live cues_left = if position.to_move() == troupe {
    turns_left.ceil_div(2)
  } else {
    turns_left / 2
  }

  live is_cued = match waiting.first() {
    some(role) => role.troupe == troupe
    none => position.to_move() == troupe and turns_left > 0 and position.outcome() is none
  }

  <section class="sheet {troupe.name}" class.cued={@is_cued} aria-label="{troupe.title} troupe">
    <h2>
      <Icon name={if troupe == :sun { icons.sun } else { icons.moon }}/>
      {troupe.title}
      " "
      <small>{player}</small>
    </h2>
    <dl>
      <div><dt>"Catches"</dt><dd>"{@tally.catches}"</dd></div>
      <div><dt>"Roses"</dt><dd>"{@tally.roses}"</dd></div>
      <div><dt>"Cues left"</dt><dd>"{@cues_left}"</dd></div>
    </dl>
    <ul>
      for dancer in position.dancers key dancer.role.name {
        if dancer.role.troupe == troupe {
          <Line dancer={dancer} cues_left={@cues_left}/>
        }
      }
      for role in waiting {
        if role.troupe == troupe {
          <li class="line gone" data-dancer={role.name}>
            <h3>{role.title}</h3>
            <div class="queue">"Yet to enter"</div>
          </li>
        }
      }
    </ul>
    children()
  </section>
}

view Line(dancer: Dancer, cues_left: Int) {
  <li class="line" class.gone={not dancer.is_on_stage} data-dancer={dancer.role.name}>
    <h3>
      {dancer.role.title} " " <small>"{dancer.delay().with_noun("cue", "cues")} late"</small>
    </h3>
    if dancer.is_on_stage {
      <div class="queue">
        <span class="shadow">"Shadow " <b>{dancer.shadow().name()}</b></span>
        // The key makes the steps slide along at each cue.
        <ol aria-label="Pending steps" key={cues_left}>
          for i, step in dancer.pending() key i {
            <PendingStep step={step} to={dancer.trail[i + 1].name()}/>
          }
        </ol>
      </div>
    } else {
      <div class="queue">"In the wings"</div>
    }
  </li>
}

view PendingStep(step: Step, to: Str) {
  live radians = F64(step.right).atan2(F64(step.up))

  <li class="step" class.moving={step != pause}>
    if step == pause {
      <Icon name={icons.pause}/>
      "wait"
    } else {
      <span class="arrow" style.rotate="{@radians}rad">
        <Icon name={if step.length() == 1 { icons.arrow_up } else { icons.chevrons_up }}/>
      </span>
      <span class="sr-only">"{describe_step(step)} to "</span>
      {to}
    }
  </li>
}
