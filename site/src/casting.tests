import ./helpers { casting_b }
import ./spot { mark, pause }

// Casting B's first few entrances.
fn first(count: Int) -> Casting {
  Casting.read(casting_b.bytes[..3 * count]) else panic("that isn't a casting")
}

pub fn cast_at_random(seed: Int) -> Casting {
  var casting = Casting()
  while casting.random_entrance(cast_size * seed + casting.entrances.size) is some(entrance) {
    expect casting.enter(entrance)
  }

  casting
}

test "the troupes take turns, and a delay that would miss the total can't be chosen" {
  offers = List.filled_by(9, i => (first(i).next()?.title else "nobody", first(i).delays()))
  expect offers == [
    ("Aurora", [1, 2, 3]),
    ("Odile", [1, 2, 3]),
    ("Clara", [1, 2, 3]),
    ("Myrtha", [1, 2, 3]),
    ("Kitri", [1]),
    ("Sylvia", [1, 2, 3]),
    ("Giselle", [1]),
    ("Nikiya", [2]),
    ("nobody", []),
  ]

  expect Casting.read("1a11c51b11d5")?.delays() == [3]
  expect (first(3).delay_left(:sun), first(3).delay_left(:moon)) == (2, 5)
}

test "Sun enters on an empty square of row 1, and Moon on one of row 5 or 6" {
  expect first(2).spots().map(it => it.name()).join(" ") == "b1 c1 d1 e1 f1"
  expect first(3).spots().map(it => it.name()).join(" ") == "a6 b6 c6 d6 e6 f6 a5 b5 d5 e5 f5"
}

test "a refused entrance changes nothing" {
  (count, role, delay, name) = each(
    (0, Role.aurora, 3, "a2"),
    (1, Role.odile, 3, "c4"),
    (2, Role.clara, 3, "a1"),
    (2, Role.kitri, 1, "c1"),
    (4, Role.kitri, 2, "c1"),
    (8, Role.nikiya, 2, "a6"),
  )
  var casting = first(count)
  expect not casting.enter(Entrance { role, delay, spot: mark(name) }) and casting == first(count)
}

test "a random casting is finished, keeps the rules, and reads back" (seed: u32) {
  casting = cast_at_random(seed)
  dancers = casting.position().dancers
  expect dancers.size == 8 and Set.of(dancers.map(it => it.spot())).size == 8
  for troupe in Troupe.all {
    expect dancers.filter(it => it.role.troupe == troupe).sum(it => it.delay()) == 8
  }

  for dancer in dancers {
    expect (if dancer.role.troupe == :sun { "1" } else { "56" }).has(dancer.spot().name()[1])
    expect dancer.shadow() == dancer.spot() and dancer.pending().all(step => step == pause)
  }

  expect Casting.read(casting.notation()) == casting
}

test "random castings give every dancer every delay and every square of her rows" {
  entrances = List.filled_by(300, seed => cast_at_random(seed)).flat_map(it => it.entrances)
  expect Set.of(entrances.map(it => (it.role, it.delay))).size == 8 * 3
  expect Set.of(entrances.map(it => (it.role, it.spot))).size == 4 * 6 + 4 * 12
}

// These are cut short, too early, too late, off the stage and one too many.
expect Casting.read(each("3", "3a", "0a1", "4a1", "3g1", "{casting_b}1b1")) is none
