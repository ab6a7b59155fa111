import random
import ../lessons { Lesson }
import ../performance { Performance, opening_for, performed }
import ../spot { Spot }
import ../staging { stage }
import ./arrows { Arrow }
import ./labels { Labels, labels_in }
import ./layout { Place, nearest_mark }

fn distance(one: Spot, other: Spot) -> F64 {
  (place_of(one).point() - place_of(other).point()).length()
}

// Everyone presses toward one square and avoids catching, so all eight end up in a knot round it.
fn huddle(seed: u32, is_cast: Bool) -> Performance {
  var rng = random.new(seed)
  center = all_spots[rng.below(all_spots.size)]
  eagerness = 1 + rng.below(8)
  var performance = opening_for(if is_cast { some(seed) } else { none })
  while performance.now().outcome() is none {
    now = copy performance.now()
    moves = now.moves()
    move = List.filled_by(eagerness, _ => moves[rng.below(moves.size)]).min_by(it => {
      from = now.dancer(it.role)?.spot() else center
      (now.caught_by(now.after(it)).size, distance(it.to, center) - distance(from, center) / 2.0)
    }) else panic("there is a move")

    expect performance.play(move)
  }

  performance
}

// Points along its line, 5 units apart at most.
fn line_of(arrow: Arrow) -> List<Point> {
  List.filled_by(
    120,
    i => arrow.arc[i / 5] + (arrow.arc[i / 5 + 1] - arrow.arc[i / 5]) * (F64(i % 5) / 5.0),
  )
}

fn covers(area: Area, at: Point) -> Bool { area.overlaps(Area { center: at, reach: Point {} }) }

// What would keep a player from reading this position's arrows and initials.
fn faults_in(position: Position, lettering: Lettering) -> List<Text> {
  dancers = position.dancers.filter(it => it.is_on_stage)
  everyone = dancers.map(it => place_of(it.spot()))
  warned = dancers.filter(it => it.role.troupe == position.to_move())
  Labels { initials, arrows } = labels_in(position, lettering: lettering)
  worn = initials.map(it => Area { center: it.center, reach: lettering.initial })
  labels = arrows.map(it => Area { center: it.label, reach: lettering.label })
  words = labels
    + worn
    + everyone.map(it => tag_at(it, everyone, lettering))
    + warned.map(it => warning_at(place_of(it.spot())))

  var faults = List<Text>()
  for i, initial in initials {
    if words.count(it => it.overlaps(worn[i])) > 1 { faults.push("an initial touches a word") }
    if coordinate_areas(lettering).any(it => it.overlaps(worn[i])) {
      faults.push("an initial hides a coordinate")
    }

    if nearest_mark(initial.center) != position.dancer(initial.role)?.shadow() {
      faults.push("an initial is off her shadow's square")
    }
  }

  for i, arrow in arrows {
    head = arrow.arc[24] + heading_of(arrow.arc) * 4.0
    line = line_of(arrow)
    is_a_step = dancers.any(it => {
      it.role.troupe == arrow.troupe
        and arrow.cues < it.trail.size
        and nearest_mark(arrow.arc[0]) == it.trail[arrow.cues - 1]
        and nearest_mark(head) == it.trail[arrow.cues]
    })

    if not is_a_step { faults.push("an arrow joins the wrong marks") }
    if not arrow.arc.has(arrow.label) { faults.push("a label is off its arrow") }
    if not is_in_picture(labels[i]) { faults.push("a label is out of the picture") }
    if words.count(it => it.overlaps(labels[i])) > 1 { faults.push("a label touches a word") }
    if coordinate_areas(lettering).any(it => it.overlaps(labels[i])) {
      faults.push("a label hides a coordinate")
    }

    if words.any(it => covers(it, head)) { faults.push("a head is hidden") }
    if line.count(dot => words.any(it => covers(it, dot))) > 90 { faults.push("a line is hidden") }
    if arrows.count(it => line_of(it).any(dot => (dot - arrow.label).length() < 12.0)) > 1 {
      faults.push("a label is on two arrows")
    }
  }

  faults
}

test "in a huddle, each label is on just its own arrow, and covers no word and no head" (
  seed: u32,
) {
  for position in huddle(seed, false).positions { expect faults_in(position, :small) == [] }
}

test "in a cast huddle, every label and initial can be read, in any lettering" (
  seed: u32,
  lettering: Lettering,
) {
  set_time_limit(5m)
  for position in huddle(seed, true).positions { expect faults_in(position, lettering) == [] }
}

// Each test of a fixed position tries all three.
fn any_lettering() -> Lettering { Lettering.all[each(0..Lettering.all.size)] }

// Each of these defeated a simpler layout.
test "every label and initial can be read in the tightest knots that have been found" {
  set_time_limit(5m)
  performance = performed(
    each(
      "c1e3c6e4e3c5d6f6c5e5e4c6d1d3c6e4d3d5b6d6",
      "d1b3e6e5b3d5b6c5d5e6c6d5e6c6d5d4b1c2d4b6c6e6b6d4c1c3c5d5c3d3d4e4e6d6e4c6d3e4c6c5c2c4d5d4d6d5d4b6d5d6e5e6d6d5b6d4",
      "d1c2b6b5c1e3d6b6c2b2e6d6b1c1b5c5b2b3d6e6c1c2c5d5b3c3d5c4c3c5c6d6e1d2c4b5d2c3b6c6e3d4b5b4c2b3b4c4d4b6d6d5b3b4d5d6b4d4d6d5",
      "1a13c63f12b51d11d63e12f6a1a3f6d4e1c3d6b6f1d3b6b4c3c5d4c4a3a5c6b6d1b3b6a6b3a3b4b6d3c3b6b4c5b6",
      "3d12f51a11f63c13b51e12e5a1b2f6d4c1c3b5c5c3d3f5d5d1d2e5e6d3f5c5c3f5e5d4d6e5d4c3c5e1c3e6c6d2d3c6e6d4e5d6d4b2b3c5c6e5c5e6e4c5d6c6c5c3e3c5c6b3b5d4c4e3d4e4e6d4f6c6c5d6c6c5e5c6c5c4d4c5c6",
      "b1b3b6a5e1e3a5b5d1d2c6b6c1a3b6c5d2b4c5b6b4c4b6c6b3c3d6d4c4b4d4c5c3a5c5c4a3a4e6d5e3c3c4c5a4c4b5b6a5a4b6a5a4b5c6b6b5b3d5b5b4d4a5a6c4b4c5a5d4b2a6c6b3c4c6a4c3d4a4c6d4c5b6a6b2c3a6b6c3b3b6a6c5b6",
      "b1b3c6c4b3c3b6c5d1d3e6c6d3d4d6d5c1a3d5b5d4d5c6b6e1d2b6d4d2b4b5c6a3a5c5b5b4c5b5b6d5d6c6d5c5c6c4c5a5b5d4b4c3d4b4c4b5b4c5b5b4c5b6b4c6b6b4c3b6b4c3d3b4c3b5b6d6c6c4b4c6b5d5d6c3c4b6c6",
      "e1c3b6a6c1a3d6b6a3b4e6c4c3a5c6a4b1b3c4b5b3a3a4c6d1c2b6c5a5a4c5a5c2c3a5b6c3a5c6d6a3c5b5c6b4b5c6c4b5c6c4b4c6b5b6c6",
      "2c13e63f11c51e12b52d12e5c1c3e5d6c3b4b5b6f1d3c5b5d3b3e6d5b4c5d5c4d1d3b6a5b3b4d6b6e1c3a5a4b4a5c4b4c3b3a4c6d3c4c6a4b3a3a4b3c5c6b4c5c6a6c5c6c4b4b5c5a3a4c6c4a4b5c5b6b5c6c4c5a5b5b6a5b4b6b3b4b5a4c5c4a4b5a5a4b6a5b4b3a6b6c4b4",
    )
  )
  expect faults_in(performance.now(), any_lettering()) == []
}

test "every label and initial can be read through the first cue of each rehearsal" {
  start = Lesson.all[each(0..Lesson.all.size)].start()
  lettering = any_lettering()
  expect faults_in(start, lettering) == []
  for move in start.moves() { expect faults_in(start.after(move), lettering) == [] }
}

// A tag has one place if someone stands in front of its dancer, and another if nobody does.
fn worn_on(spot: Spot, is_behind_someone: Bool, lettering: Lettering) -> List<Area> {
  place = place_of(spot)
  in_front: List<Place> = if is_behind_someone { [place - Place { row: 1.0 }] } else { [] }
  [tag_at(place, in_front, lettering), warning_at(place)]
}

test "wherever two dancers stand, their tags and warnings are apart, and off every mark" {
  (is_one_behind, is_other_behind) = (each(true, false), each(true, false))
  lettering = any_lettering()
  for one in all_spots {
    worn = worn_on(one, is_one_behind, lettering)
    expect not worn[0].overlaps(worn[1]) and nearest_mark(worn[0].center) == one
    for other in all_spots {
      expect not worn.any(it => covers(it, place_of(other).point()))
      is_just_behind = (one.column, one.row) == (other.column, other.row + 1)
      is_just_ahead = (one.column, one.row + 1) == (other.column, other.row)
      if one == other
          or (is_just_behind and not is_one_behind)
          or (is_just_ahead and not is_other_behind) {
        continue
      }

      expect worn_on(other, is_other_behind, lettering)
        .all(theirs => not worn.any(it => it.overlaps(theirs)))
    }
  }
}

test "wherever a dancer stands, her tag and warning are off the floor's letters and numbers" {
  (is_behind_someone, lettering) = (each(true, false), any_lettering())
  for worn in all_spots.flat_map(spot => worn_on(spot, is_behind_someone, lettering)) {
    expect not coordinate_areas(lettering).any(it => it.overlaps(worn))
  }
}

test "where there's room, a label keeps off the marks, so that it hides no star" {
  lettering = any_lettering()
  for from in all_spots {
    for to in from.landings() {
      for arrow in labels_in(
        stage("giselle {from.name()} {to.name()}"),
        lettering: lettering,
      ).arrows {
        label = Area { center: arrow.label, reach: lettering.label }
        expect not all_spots.any(spot => covers(label, place_of(spot).point()))
      }
    }
  }
}
