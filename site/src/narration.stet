// What the page says about a match.
import ./cast { Role, cast_size }
import ./casting { Casting, Entrance, total_delay }
import ./foresight { Prospect }
import ./matches { Match }
import ./performance { Performance }
import ./position { Position }
import ./score { Score }
import ./spot { Spot, Step }

pub fn names_of(roles: [Role], joiner: Str = "and") -> Text {
  names = roles.map(role => role.title)
  if names.size <= 2 { return names.join(" {joiner} ") }
  "{names[..names.size - 1].join(", ")} {joiner} {names[names.size - 1]}"
}

pub fn describe_step(step: Step) -> Text {
  var ways = List<Text>()
  if step.up != 0 {
    ways.push(if step.up > 0 { "up" } else { "down" })
  }

  if step.right != 0 {
    ways.push(if step.right > 0 { "right" } else { "left" })
  }

  "{step.length()} {ways.join(" and ")}"
}

pub fn describe_entrance(entrance: Entrance) -> Text {
  lateness = entrance.delay.with_noun("cue", "cues")
  "{entrance.role.title} enters on {entrance.spot.name()}, {lateness} late."
}

pub fn announce_entrance(casting: Casting, role: Role) -> Text {
  left = casting.delay_left(role.troupe)
  "{role.title} is next, with {left} of {role.troupe.title}'s {total_delay} left."
}

pub fn describe_turn(performance: Performance, turn: Size) -> Text {
  move = performance.moves[turn]
  verb = if performance.origin(turn).step_to(move.to).length() == 1 { "twirls" } else { "leaps" }
  step = "{move.role.title} {verb} to {move.to.name()}."
  caught = performance.caught_in(turn)
  if caught.is_empty() { return step }

  catchers = performance.positions[turn + 1].dancers
    .filter(dancer => performance.positions[turn].has_rival_on_ribbon(dancer))
    .map(dancer => dancer.role)
  shadows = if catchers.size == 1 { "her shadow" } else { "their shadows" }
  "{step} {names_of(catchers)} and {shadows} catch {names_of(caught)}!"
}

pub fn describe_prospect(prospect: Prospect) -> Text {
  role = prospect.move.role
  gain = if prospect.catches.is_empty() { "" } else { " catches {names_of(prospect.catches)}" }
  text = "{role.title} to {prospect.move.to.name()}{gain}."
  if prospect.risks.is_empty() { return text }
  "{text} {role.troupe.rival().title} could then catch {names_of(prospect.risks, joiner: "or")}."
}

pub fn describe_result(score: Score) -> Text {
  :won(winner) = score.outcome() else return "It's a draw, on catches and on roses."
  (won, lost) = (score.of(winner), score.of(winner.rival()))
  if won.catches > lost.catches {
    "{winner.title} wins by {won.catches.with_noun("catch", "catches")} to {lost.catches}."
  } else {
    "{winner.title} wins by {won.roses.with_noun("rose", "roses")} to {lost.roses}."
  }
}

pub fn describe_match(played: Match) -> Text {
  players = match played.opponent {
    none => "Two friends"
    some(rival) => "You as {rival.troupe.rival().title} against the {rival.level.title}"
  }

  turns = "{played.performance.moves.size.with_noun("turn", "turns")} played"
  casting = played.performance.casting else return "{players}, with {turns}."
  entrances = "{casting.entrances.size} of {cast_size} entrances made"
  "{players}, in a cast match, with {if casting.next() is none { turns } else { entrances }}."
}

// All that the picture shows on a mark, for someone who can't see it.
pub fn describe_spot(position: Position, spot: Spot) -> Text {
  var text = spot.name()
  if position.dancer_on(spot) is some(dancer) {
    text.add(", {dancer.role.title} of {dancer.role.troupe.title}")
  }

  for dancer in position.dancers {
    if not dancer.is_on_stage or dancer.spot() == spot { continue }
    if dancer.shadow() == spot { text.add(", {dancer.role.title}'s shadow") }
    if dancer.ribbon_covers(spot) { text.add(", {dancer.role.title}'s ribbon") }
  }

  text
}

// Why choosing that mark did nothing.
pub fn explain_refusal(position: Position, selected: Role?, spot: Spot) -> Text {
  role = selected else return "Choose one of {position.to_move().title}'s dancers first."
  if position.dancer_on(spot) is some(other) {
    return "You can't land on {other.role.title}. Get her between a dancer and her shadow."
  }

  if position.dancers.first_where(other => other.catches(role.troupe, spot)) is some(other) {
    return "{other.role.title}'s ribbon is there. You may leap it, but not land on it."
  }

  "{role.title} moves one or two squares, along a row, a column or a diagonal."
}

// Why choosing that mark brought nobody on.
pub fn explain_refused_entrance(casting: Casting, role: Role, spot: Spot) -> Text {
  if casting.allows_spot(spot) { return "Choose {role.title}'s delay first." }
  if casting.entrances.first_where(it => it.spot == spot) is some(other) {
    return "{other.role.title} is on {spot.name()}. {role.title} needs an empty square."
  }

  rows = if role.troupe == :sun { "row 1" } else { "row 5 or 6" }
  "{role.title} enters on {rows}, like all of {role.troupe.title}'s dancers."
}

// Why some of a return match's dancers aren't just where the turned stage would put them.
pub fn explain_moved_entrances(finished: Performance, returned: Performance) -> Text? {
  turned = (try finished.casting).entrances.map(it => it.spot.turned())
  moved = (try returned.casting).entrances.filter(it => not turned.has(it.spot)).map(it => it.role)
  if moved.is_empty() { return none }
  verb = if moved.size == 1 { "starts" } else { "start" }
  "Sun can't enter on row 2, so {names_of(moved)} {verb} on row 1."
}
