// Draws one dancer, or her shadow. Her feet are at the origin, and she's about 100 units tall.
import browser
import math { pi, tau }
import ../cast { Troupe }
import ./brush { Pen, color_of, fill_oval, fill_shape, stroke_lines }
import ./layout { Point, point }
import ./pose { Limb, Pose }
import ./scene { Stance }

const leg_bone = 24.0
const arm_bone = 15.0

// `bulk` thickens every part, which is how a shadow gets its outline.
data Costume {
  skin: Text,
  tights: Text,
  hair: Text,
  bodice: Text,
  tutu: Text,
  frill: Text,
  bulk: F64 = 0.0,
}

fn costume_of(troupe: Troupe) -> Costume {
  tutu = color_of(troupe).css()
  match troupe {
    :sun => Costume {
      skin: "#e9b68f",
      tights: "#ffe0c4",
      hair: "#5e2412",
      bodice: "#f07d28",
      tutu,
      frill: "#ffe7b0",
    }
    :moon => Costume {
      skin: "#f0d5cb",
      tights: "#e9efff",
      hair: "#1b1b45",
      bodice: "#4f86ee",
      tutu,
      frill: "#eaf6ff",
    }
  }
}

fn silhouette(color: Str, bulk: F64) -> Costume {
  Costume {
    skin: color,
    tights: color,
    hair: color,
    bodice: color,
    tutu: color,
    frill: color,
    bulk,
  }
}

pub fn paint_dancer(pen: Pen, troupe: Troupe, stance: Stance, opacity: F64) {
  pen.save()
  pen.global_alpha = opacity
  stand(pen, stance, slant: 0.0, height: 1.0)
  paint_body(pen, stance.pose, costume_of(troupe))
  pen.restore()
}

// A shadow lies aslant on the floor, so it still shows when somebody stands on its mark.
pub fn paint_shadow(pen: Pen, troupe: Troupe, stance: Stance, opacity: F64, outline: F64) {
  pen.save()
  pen.global_alpha = opacity
  stand(pen, stance, slant: 0.55, height: 0.66)
  if outline > 0.0 {
    paint_body(pen, stance.pose, silhouette(color_of(troupe).css(outline), 3.5))
  }

  paint_body(pen, stance.pose, silhouette("#160b1c", 0.0))
  pen.restore()
}

fn stand(pen: Pen, stance: Stance, slant: F64 = 0.0, height: F64 = 1.0) {
  feet = stance.place.point()
  size = stance.place.scale() * 1.1
  pen.transform(size, 0, -slant * size, height * size, feet.x, feet.y)

  // Seen edge on in a turn, she's still half as wide.
  width = max(stance.facing.abs(), 0.5)
  pen.transform(if stance.facing < 0.0 { -width } else { width }, 0, 0, 1, 0, -stance.lift)
}

fn paint_body(pen: Pen, pose: Pose, costume: Costume) {
  pen.save()

  // Her hips are as high as her lower foot needs to reach the floor.
  pen.translate(0, -max(drop_of(pose.front_leg), drop_of(pose.back_leg)))
  paint_limb(pen, point(-3.5, 0.0), pose.back_leg, leg_bone, costume.tights, 6.5 + costume.bulk)
  paint_limb(pen, point(3.5, 0.0), pose.front_leg, leg_bone, costume.tights, 6.5 + costume.bulk)

  pen.rotate(pose.lean * pi / 180.0)
  paint_limb(pen, point(-7.0, -29.0), pose.back_arm, arm_bone, costume.skin, 4.8 + costume.bulk)
  paint_limb(pen, point(7.0, -29.0), pose.front_arm, arm_bone, costume.skin, 4.8 + costume.bulk)
  paint_head(pen, costume)
  paint_dress(pen, costume)
  pen.restore()
}

fn bone(degrees: F64, length: F64) -> Point {
  point((degrees * pi / 180.0).sin(), (degrees * pi / 180.0).cos()) * length
}

fn drop_of(leg: Limb) -> F64 { (bone(leg.upper, leg_bone) + bone(leg.lower, leg_bone)).y }

fn paint_limb(pen: Pen, root: Point, limb: Limb, length: F64, color: Str, width: F64) {
  joint = root + bone(limb.upper, length)
  stroke_lines(pen, [root, joint], color, width)
  stroke_lines(pen, [joint, joint + bone(limb.lower, length)], color, width - 1.6)
}

fn paint_head(pen: Pen, costume: Costume) {
  extra = costume.bulk / 2.0
  fill_shape(
    pen,
    [point(-9.0, -27.0), point(0.0, -35.0), point(9.0, -27.0), point(0.0, -20.0)],
    costume.skin,
  )
  stroke_lines(pen, [point(0.0, -30.0), point(0.0, -38.0)], costume.skin, 4.0 + costume.bulk)
  fill_oval(pen, point(0.0, -53.0), 4.2 + extra, 4.0 + extra, costume.hair)
  fill_oval(pen, point(0.0, -44.0), 7.4 + extra, 7.6 + extra, costume.hair)
  fill_oval(pen, point(0.0, -41.5), 5.8, 6.4, costume.skin)
  fill_oval(pen, point(0.0, -50.5), 5.0, 1.4, costume.frill)
}

fn paint_dress(pen: Pen, costume: Costume) {
  extra = costume.bulk / 2.0
  fill_shape(pen, ruffle(0.0, 29.0 + extra, 10.0 + extra), costume.frill)
  fill_shape(pen, ruffle(-2.5, 24.0, 7.5), costume.tutu)
  bodice = [
    point(-6.0, -26.0), point(0.0, -23.0), point(6.0, -26.0), point(3.5, -11.0), point(5.0, -5.0),
    point(0.0, -2.0), point(-5.0, -5.0), point(-3.5, -11.0), point(-6.0, -26.0),
  ]
  fill_shape(pen, bodice, costume.bodice)
  stroke_lines(pen, bodice, costume.bodice, 2.5 + costume.bulk)
}

// An oval with a crimped edge.
fn ruffle(y: F64, half_width: F64, half_height: F64) -> List<Point> {
  List.filled_by(36, i => {
    angle = tau * F64(i) / 36.0
    reach = if i % 2 == 0 { 1.0 } else { 0.9 }
    point(half_width * reach * angle.cos(), y + half_height * reach * angle.sin())
  })
}
