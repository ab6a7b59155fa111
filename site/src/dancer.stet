// A dancer and her late shadow.
import ./cast { Delay, Role, Troupe }
import ./spot { Spot, Step, all_spots, pause }

// The trail is where she stood after each of her last few cues, oldest first. Her shadow is at one
// end of it and she is at the other, so the pending steps can't help leading from one to the other.
// Its length is the only record of her delay, so what's shown can't differ from what her shadow
// does.
pub type Dancer {
  pub readonly role: Role,
  pub readonly trail: List<Spot>,
  pub readonly is_on_stage: Bool,
} where 2 <= trail.size <= 4

// She enters with her shadow at her feet, and only pauses for it to repeat.
pub fn Dancer.new(role: Role, delay: Delay, spot: Spot) -> Dancer {
  claim result.role == role and result.delay() == delay
  claim result.spot() == spot and result.shadow() == spot
  claim every step in result.pending() { step == pause }

  Dancer { role, trail: List.filled(delay + 1, spot), is_on_stage: true }
}

pub fn Dancer.delay(self) -> Delay { @trail.size - 1 }
pub fn Dancer.spot(self) -> Spot { @trail[@trail.size - 1] }
pub fn Dancer.shadow(self) -> Spot { @trail[0] }

// The steps and pauses that her shadow has yet to repeat, with the next one first.
pub fn Dancer.pending(self) -> List<Step> {
  claim result.size == @delay()

  List.filled_by(@delay(), i => @trail[i].step_to(@trail[i + 1]))
}

// One cue passes, in which she goes to `to`. To pause, she goes to where she already is.
pub fn Dancer.take_cue(edit self, to: Spot) {
  claim @spot() == to and @role == old @role and @is_on_stage == old @is_on_stage
  claim @delay() == old @delay()

  // Her shadow takes the step at the front of the queue, and her own joins the back.
  claim (old @shadow()).after(old @pending()[0]) == @shadow()
  claim @pending() == old @pending()[1..] + [(old @spot()).step_to(to)]

  _ = @trail.remove(0)
  @trail.push(to)
}

pub fn Dancer.leave(edit self) { @is_on_stage = false }

pub fn Dancer.stands_on(self, spot: Spot) -> Bool { @is_on_stage and @spot() == spot }

// Her ribbon is the straight line between her and her shadow, when there is one.
pub fn Dancer.ribbon_covers(self, spot: Spot) -> Bool {
  @is_on_stage and spot.is_between(@spot(), @shadow())
}

pub fn Dancer.has_ribbon(self) -> Bool { all_spots.any(spot => @ribbon_covers(spot)) }

// Whether her ribbon would catch a dancer of that troupe who stood there.
pub fn Dancer.catches(self, troupe: Troupe, spot: Spot) -> Bool {
  troupe != @role.troupe and @ribbon_covers(spot)
}

// Nobody may land on her, and no rival on her ribbon. Her shadow itself is in nobody's way.
pub fn Dancer.bars(self, troupe: Troupe, spot: Spot) -> Bool {
  @stands_on(spot) or @catches(troupe, spot)
}

pub fn Dancer.is_in_spotlight(self) -> Bool { @is_on_stage and @spot().is_in_spotlight() }
