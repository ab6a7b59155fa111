import ./notations { casting_b, casting_c, returned_c }
import ./spot { mark, pause }

fn casting_of(notation: [u8]) -> Casting {
  Casting.read(notation) else panic("that isn't a casting")
}

// Casting B's first few entrances.
fn first(count: Int) -> Casting { casting_of(casting_b.bytes[..3 * count]) }

pub fn cast_at_random(seed: Int) -> Casting {
  var casting = Casting()
  while casting.random_entrance(cast_size * seed + casting.entrances.size) is some(entrance) {
    expect casting.enter(entrance)
  }

  casting
}

test "the troupes take turns, and a delay that would miss the total can't be chosen" {
  offers = List.filled_by(9, i => (first(i).next()?.title else "nobody", first(i).delays()))
  expect offers == [
    ("Aurora", [1, 2, 3]),
    ("Odile", [1, 2, 3]),
    ("Clara", [1, 2, 3]),
    ("Myrtha", [1, 2, 3]),
    ("Kitri", [1]),
    ("Sylvia", [1, 2, 3]),
    ("Giselle", [1]),
    ("Nikiya", [2]),
    ("nobody", []),
  ]

  expect Casting.read("1a11c51b11d5")?.delays() == [3]
  expect (first(3).delay_left(:sun), first(3).delay_left(:moon)) == (2, 5)
}

test "Sun enters on an empty square of row 1, and Moon on one of row 5 or 6" {
  expect first(2).spots().map(it => it.name()).join(" ") == "b1 c1 d1 e1 f1"
  expect first(3).spots().map(it => it.name()).join(" ") == "a6 b6 c6 d6 e6 f6 a5 b5 d5 e5 f5"
}

test "a refused entrance changes nothing" {
  (count, role, delay, name) = each(
    (0, Role.aurora, 3, "a2"),
    (1, Role.odile, 3, "c4"),
    (2, Role.clara, 3, "a1"),
    (2, Role.kitri, 1, "c1"),
    (4, Role.kitri, 2, "c1"),
    (8, Role.nikiya, 2, "a6"),
  )
  var casting = first(count)
  expect not casting.enter(Entrance { role, delay, spot: mark(name) }) and casting == first(count)
}

test "a random casting is finished, keeps the rules, and reads back" (seed: u32) {
  casting = cast_at_random(seed)
  dancers = casting.position().dancers
  expect dancers.size == 8 and Set.of(dancers.map(it => it.spot())).size == 8
  for troupe in Troupe.all {
    expect dancers.filter(it => it.role.troupe == troupe).sum(it => it.delay()) == 8
  }

  for dancer in dancers {
    expect (if dancer.role.troupe == :sun { "1" } else { "56" }).has(dancer.spot().name()[1])
    expect dancer.shadow() == dancer.spot() and dancer.pending().all(step => step == pause)
  }

  expect Casting.read(casting.notation()) == casting
}

test "random castings give every dancer every delay and every square of her rows" {
  entrances = List.filled_by(300, seed => cast_at_random(seed)).flat_map(it => it.entrances)
  expect Set.of(entrances.map(it => (it.role, it.delay))).size == 8 * 3
  expect Set.of(entrances.map(it => (it.role, it.spot))).size == 4 * 6 + 4 * 12
}

// These are cut short, too early, too late, off the stage and one too many.
expect Casting.read(each("3", "3a", "0a1", "4a1", "3g1", "{casting_b}1b1")) is none

fn exchange(notation: Str) -> Text { casting_of(notation).exchanged().notation() }

expect exchange(casting_c) == returned_c and exchange(returned_c) == casting_c

test "a dancer whose opposite was on row 5 takes the nearest square of row 1 that's spare" {
  // Aurora steps back from d2 to d1, and changing places again leaves Odile on c6.
  expect exchange(casting_b) == "3d13f61a13c62e11d62b11a6"
  expect exchange(exchange(casting_b)) == "3a13c63d11f61c12b61f12e6"

  // Kitri's d1 carries over, though she enters later. So Aurora takes c1, and not e1.
  expect exchange("3a12c53d11f61c13c61f12a6") == "2c13f61a13c63d11d62f11a6"

  // Here c1 and e1 carry over too, and b1 is nearer the middle than f1.
  expect exchange("3a12c53d11d61c13c61f12b6") == "2b13f61c13c63d11d62e11a6"

  // Aurora enters first, so she takes e1, and Giselle has to go on to d1.
  expect exchange("3a12a53d11a61c13f51f12b5") == "2e13f61f13c63a11d62d11a6"
}

test "wherever Moon stood, each delay carries over, and so does each square that the rules allow" {
  set_time_limit(5m)
  squares = "a5 b5 c5 d5 e5 f5 a6 b6 c6 d6 e6 f6".words().list()
  turned = "f2 e2 d2 c2 b2 a2 f1 e1 d1 c1 b1 a1".words().list()
  for number in 0..12 * 12 * 12 * 12 {
    picks = [number % 12, number / 12 % 12, number / 144 % 12, number / 1728]
    if Set.of(picks).size < 4 { continue }
    before =
      "3a12{squares[picks[0]]}3d11{squares[picks[1]]}1c13{squares[picks[2]]}1f12{squares[picks[3]]}"
    after = casting_of(exchange(before)).entrances
    expect after.map(it => it.delay) == [2, 3, 1, 3, 3, 1, 2, 1]
    for i, pick in picks {
      expect after[2 * i + 1].spot.name() == ["f6", "c6", "d6", "a6"][i]
      if pick >= 6 { expect after[2 * i].spot.name() == turned[pick] }
    }
  }
}

test "however far a return casting is taken back, it's finished with the same delays" (seed: u32) {
  before = cast_at_random(seed)
  var casting = before.exchanged()
  casting.rewind(each(0..8))
  while casting.random_entrance(Int(seed) + casting.entrances.size) is some(entrance) {
    expect casting.delays() == [entrance.delay] and casting.enter(entrance)
  }

  expect delays_of(casting, :sun) == delays_of(before, :moon)
  expect delays_of(casting, :moon) == delays_of(before, :sun)
}

fn delays_of(casting: Casting, troupe: Troupe) -> List<Delay> {
  casting.entrances.filter(it => it.role.troupe == troupe).map(it => it.delay)
}

test "a casting can't be read unless its kept delays add up, and its entrances have them" {
  expect Casting.read("2e1", kept_delays: [2, 3, 1, 3, 3, 1, 2, 1])?.delays() == [3]
  expect Casting.read("3e1", kept_delays: [2, 3, 1, 3, 3, 1, 2, 1]) is none
  expect Casting.read("2e1", kept_delays: [2, 3, 1, 3, 3, 1, 3, 1]) is none
  expect Casting.read("2e1", kept_delays: [2, 3, 1, 3, 3, 1, 2, 2]) is none
  expect Casting.read("2e1", kept_delays: [2, 3]) is none
}
