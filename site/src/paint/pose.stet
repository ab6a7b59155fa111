// The shapes that a dancer's body can take. Any two can be blended.

// Angles are in degrees from straight down, and grow toward the way that she faces.
pub data Limb { upper: F64 = 0.0, lower: F64 = 0.0 }
pub Limb is vector

pub data Pose { front_arm: Limb, back_arm: Limb, front_leg: Limb, back_leg: Limb, lean: F64 = 0.0 }

pub fn Pose.toward(self, other: Pose, share: F64) -> Pose {
  Pose {
    front_arm: @front_arm + (other.front_arm - @front_arm) * share,
    back_arm: @back_arm + (other.back_arm - @back_arm) * share,
    front_leg: @front_leg + (other.front_leg - @front_leg) * share,
    back_leg: @back_leg + (other.back_leg - @back_leg) * share,
    lean: @lean + (other.lean - @lean) * share,
  }
}

fn limb(upper: F64, lower: F64) -> Limb { Limb { upper, lower } }

pub const resting = Pose {
  front_arm: limb(42.0, 62.0),
  back_arm: limb(-42.0, -62.0),
  front_leg: limb(-2.0, -3.0),
  back_leg: limb(2.0, 3.0),
}

pub const ready = Pose {
  ..resting,
  front_arm: limb(78.0, 98.0),
  back_arm: limb(-148.0, -205.0),
  front_leg: limb(22.0, 24.0),
}

pub const crown = Pose { ..resting, front_arm: limb(148.0, 208.0), back_arm: limb(-148.0, -208.0) }
pub const pirouette = Pose { ..crown, front_leg: limb(68.0, -62.0) }

pub const leap = Pose {
  front_arm: limb(122.0, 132.0),
  back_arm: limb(-100.0, -112.0),
  front_leg: limb(84.0, 88.0),
  back_leg: limb(-76.0, -88.0),
  lean: 6.0,
}

pub const arabesque = Pose {
  ..leap,
  front_leg: limb(-3.0, -3.0),
  back_leg: limb(-96.0, -106.0),
  lean: 24.0,
}

pub const curtsy = Pose {
  front_arm: limb(70.0, 85.0),
  back_arm: limb(-50.0, -70.0),
  front_leg: limb(48.0, -32.0),
  back_leg: limb(-22.0, -66.0),
  lean: 38.0,
}
