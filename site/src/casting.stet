// The entrances with which a cast match opens, and the rules for making them.
import random
import ./cast { Delay, Role, Troupe, cast_size }
import ./dancer { Dancer }
import ./position { Position }
import ./rulebook
import ./spot { Coordinate, Spot, all_spots, stage_size }

// What each troupe's delays add up to.
pub const total_delay = 8
pub const all_delays: List<Delay> = [1, 2, 3]

const running_order: List<Role> = [
  :aurora, :odile, :clara, :myrtha, :kitri, :sylvia, :giselle, :nikiya,
]

pub data Entrance { role: Role, delay: Delay, spot: Spot }

// The entrances so far. People, the opponent, links and saved matches all make theirs by `enter`.
// A return match has all eight `kept_delays`, in the order of entrance, so that no entrance that's
// made again after Undo can change one. Any other match has none.
pub type Casting { pub readonly entrances: List<Entrance>, pub readonly kept_delays: List<Delay> }
  claim rulebook.is_legal_casting(@entrances)
  claim rulebook.keeps_delays(@entrances, @kept_delays)

pub fn Casting.new() -> Casting {
  claim result.entrances.is_empty() and result.kept_delays.is_empty()

  Casting { entrances: [], kept_delays: [] }
}

// This is none if no casting could be finished with those delays.
fn Casting.keeping(delays: [Delay]) -> Casting? {
  if delays.is_empty() { return Casting() }
  [aurora, odile, clara, myrtha, kitri, sylvia, giselle, nikiya] = delays else return none
  if Int(aurora) + clara + kitri + giselle != total_delay { return none }
  if Int(odile) + myrtha + sylvia + nikiya != total_delay { return none }
  Casting { entrances: [], kept_delays: delays }
}

// Those who haven't entered yet, in their order.
pub fn Casting.waiting(self) -> List<Role> { running_order[@entrances.size..] }

// This is none once the casting is finished.
pub fn Casting.next(self) -> Role? { running_order.get(@entrances.size) }

pub fn Casting.delay_left(self, troupe: Troupe) -> Int {
  total_delay - @entrances.sum(it => if it.role.troupe == troupe { it.delay } else { 0 })
}

// The next dancer has her kept delay, or else any that leaves her partners enough to share out.
pub fn Casting.allows_delay(self, delay: Delay) -> Bool {
  role = @next() else return false
  if @kept_delays.get(@entrances.size) is some(kept) { return delay == kept }
  partners = (cast_size - 1 - @entrances.size) / 2
  partners <= @delay_left(role.troupe) - delay <= 3 * partners
}

pub fn Casting.allows_spot(self, spot: Spot) -> Bool {
  role = @next() else return false
  is_on_her_rows = if role.troupe == :sun { spot.row == 0 } else { spot.row >= 4 }
  is_on_her_rows and not @entrances.any(it => it.spot == spot)
}

pub fn Casting.delays(self) -> List<Delay> {
  claim every delay: Delay { result.has(delay) == @allows_delay(delay) }

  all_delays.filter(delay => @allows_delay(delay))
}

pub fn Casting.spots(self) -> List<Spot> {
  claim every spot: Spot { result.has(spot) == @allows_spot(spot) }

  all_spots.filter(spot => @allows_spot(spot))
}

pub fn Casting.allows(self, entrance: Entrance) -> Bool {
  claim result
    == (rulebook.is_legal_casting(@entrances + [entrance])
      and rulebook.keeps_delays(@entrances + [entrance], @kept_delays))

  @next() == entrance.role and @allows_delay(entrance.delay) and @allows_spot(entrance.spot)
}

// Returns false, and changes nothing, if the entrance isn't allowed.
pub fn Casting.enter(edit self, entrance: Entrance) -> Bool {
  claim result == (old self).allows(entrance)
  claim if result { @entrances == old @entrances + [entrance] } else { identical(self, old self) }
  claim @kept_delays == old @kept_delays

  if not @allows(entrance) { return false }
  @entrances.push(entrance)
  true
}

// Keeps just the first `count` entrances.
pub fn Casting.rewind(edit self, count: Size) {
  claim @entrances == (old @entrances)[..min(count, old @entrances.size)]
  claim @kept_delays == old @kept_delays

  if count < @entrances.size { @entrances.truncate(count) }
}

// This is none once the casting is finished.
pub fn Casting.random_entrance(self, seed: Int) -> Entrance? {
  claim if result is some(entrance) { @allows(entrance) }

  var rng = random.new(seed)
  Entrance { role: try @next(), delay: try rng.choice(@delays()), spot: try rng.choice(@spots()) }
}

// The casting of a return match, in which each dancer takes her opposite's delay and turned mark.
pub fn Casting.exchanged(self) -> Casting {
  require @next() is none

  claim rulebook.is_return_casting(@entrances, result.entrances)
  claim result.kept_delays == result.entrances.map(it => it.delay)
  claim never panics

  opposites = List.filled_by(cast_size, i => @entrances[if i % 2 == 0 { i + 1 } else { i - 1 }])
  turned = opposites.map(it => it.spot.turned())
  var casting = Casting { entrances: [], kept_delays: opposites.map(it => it.delay) }
  for i, role in running_order {
    invariant casting.entrances.size == i and casting.kept_delays == opposites.map(it => it.delay)
    invariant every j, it in casting.entrances {
      it.delay == opposites[j].delay
        and (if turned[j].row == 1 {
          it.spot.row == 0 and not turned.has(it.spot)
        } else {
          it.spot == turned[j]
        })
    }

    prove casting.allows_spot(turned[i]) == (turned[i].row != 1)

    // Each of her three partners holds or reserves at most one mark of row 1.
    prove if turned[i].row == 1 {
      casting.is_spare(Spot { column: 0, row: 0 }, turned)
        or casting.is_spare(Spot { column: 1, row: 0 }, turned)
        or casting.is_spare(Spot { column: 2, row: 0 }, turned)
        or casting.is_spare(Spot { column: 3, row: 0 }, turned)
    }

    wanted = turned[i]
    spot = if casting.allows_spot(wanted) { wanted } else { casting.nearest_spare(wanted, turned) }
    if not casting.enter(Entrance { role, delay: opposites[i].delay, spot }) {
      panic("her delay is the kept one, and her mark is allowed")
    }
  }

  casting
}

// Moon's row 5 turns into row 2, where Sun may not enter. This is the next dancer's mark instead,
// and a tie goes to the one nearer the middle.
fn Casting.nearest_spare(self, wanted: Spot, reserved: [Spot]) -> Spot {
  proved require any spot: Spot { @is_spare(spot, reserved) }

  claim @is_spare(result, reserved)
  claim never panics

  spares = all_spots.filter(spot => @is_spare(spot, reserved))
  spares.min_by(it => ((it.column - wanted.column).abs(), (2 * it.column - stage_size + 1).abs()))
    else panic("there is a spare mark")
}

fn Casting.is_spare(self, spot: Spot, reserved: [Spot]) -> Bool {
  @allows_spot(spot) and not reserved.has(spot)
}

// The stage, with those who have entered.
pub fn Casting.position(self) -> Position {
  claim rulebook.has_entered(@entrances, result)
  claim never panics

  dancers = @entrances.map(it => Dancer(it.role, it.delay, it.spot))
  Position.staged(dancers) else panic("every dancer enters on a mark of her own")
}

// Each entrance as a delay and a mark, such as "3a1".
pub fn Casting.notation(self) -> Text {
  @entrances.map(it => "{it.delay}{it.spot.name()}").join("")
}

// This is none if any of the notation is unreadable or against the rules. It may be half made.
pub fn Casting.read(notation: [u8], kept_delays: [Delay] = []) -> Casting? {
  var casting = try Casting.keeping(kept_delays)
  for written in notation.chunks(3) {
    entrance = Entrance {
      role: try casting.next(),
      delay: try Delay.of(Int(written[0]) - '0'),
      spot: try Spot.parse(written[1..]),
    }

    if not casting.enter(entrance) { return none }
  }

  casting
}

// No choice leaves a player with no way to go on.
pub proof fn never_gets_stuck(casting: Casting) {
  require casting.entrances.size < 8

  claim any delay: Delay { casting.allows_delay(delay) }
  claim any spot: Spot { casting.allows_spot(spot) }

  // Only her partners can be on her back row, and three can't fill four of its marks.
  spec size = casting.entrances.size
  spec row: Coordinate = if size % 2 == 0 { 0 } else { 5 }
  prove every i, it in casting.entrances {
    if it.spot.row == row { i == size - 2 or i == size - 4 or i == size - 6 }
  }

  prove casting.allows_spot(Spot { column: 0, row })
    or casting.allows_spot(Spot { column: 1, row })
    or casting.allows_spot(Spot { column: 2, row })
    or casting.allows_spot(Spot { column: 3, row })
}

// Neither troupe ends up with more dancers or shorter delays than the other.
pub proof fn is_even_when_finished(casting: Casting, troupe: Troupe) {
  require casting.next() is none

  claim casting.entrances.count(it => it.role.troupe == troupe) == 4
  claim casting.entrances.sum(it => if it.role.troupe == troupe { it.delay } else { 0 }) == 8
}

// However a return match's entrances are taken back and made again, which leaves its kept delays
// alone, each player's first, second, third and fourth dancers are as late as they were before.
pub proof fn players_keep_their_delays(finished: Casting, returned: Casting) {
  require finished.next() is none and returned.next() is none
  require returned.kept_delays == finished.exchanged().kept_delays

  claim every nth in 0..4 {
    returned.entrances[2 * nth].delay == finished.entrances[2 * nth + 1].delay
      and returned.entrances[2 * nth + 1].delay == finished.entrances[2 * nth].delay
  }
}
