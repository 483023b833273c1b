// Faces. Each is drawn round the origin, and is as wide as the rules take a face to be.
import ../rules/register { eye_offset }
import ../rules/units { face_width }
import ./pen { Pen, at, box, curve, ink, line, oval, ring, shape }

pub type Hair = parted | bowl | curls | pigtails | bob | tuft | bun | bald
pub type Mouth = smile | grin | flat | frown | gasp

pub data Look {
  skin: Text,
  hair_color: Text,
  hair: Hair,
  has_glasses: Bool = false,
  has_freckles: Bool = false,
  has_mustache: Bool = false,
  ribbon: Text = "#f3ecdc",
}

// `turn` goes from -1 for looking left to 1 for looking right.
pub data Expression {
  mouth: Mouth,
  turn: F64 = 0.0,
  are_eyes_shut: Bool = false,
  is_stern: Bool = false,
}

pub fn draw_face(pen: Pen, look: Look, expression: Expression) {
  radius = F64(face_width) / 2.0
  draw_hair_behind(pen, look)
  for side in [-1.0, 1.0] { oval(pen, look.skin, side * radius, 3.0, 3.5, 5.0) }
  oval(pen, "rgb(40 20 10 / 0.22)", 0.0, 2.5, radius + 0.5, 23.0)
  oval(pen, look.skin, 0.0, 0.0, radius, 23.0)
  draw_fringe(pen, look)
  at(pen, expression.turn * 6.0, 0.0, () => {
    for side in [-1.0, 1.0] { draw_eye(pen, look, expression, side) }
    curve(pen, "rgb(80 35 20 / 0.5)", 1.5, expression.turn * 2.0, 7.0, 2.5, 3.5)
    draw_mouth(pen, expression.mouth)
    if look.has_mustache {
      shape(pen, look.hair_color, "M0 9Q8 6 15 14Q6 17 0 12Q-6 17-15 14Q-8 6 0 9")
    }
  })
}

fn draw_eye(pen: Pen, look: Look, expression: Expression, side: F64) {
  x = side * F64(eye_offset)
  oval(pen, "rgb(225 90 80 / 0.22)", side * 12.0, 9.0, 4.5, 3.2)
  if look.has_freckles {
    for (dx, y) in [(9.0, 7.5), (13.0, 7.0), (11.5, 10.0)] {
      oval(pen, "#a85a2c", side * dx, y, 0.9, 0.9)
    }
  }

  if expression.are_eyes_shut {
    curve(pen, ink, 1.5, x, 0.0, 3.5, 3.5)
  } else {
    oval(pen, "#fffdf6", x, 0.0, 4.2, 4.4)
    oval(pen, ink, x + expression.turn * 1.9, 0.2, 2.3, 2.6)
  }

  if expression.is_stern {
    line(pen, ink, 2.2, [(side * 3.0, -4.5), (side * 13.0, -8.5)])
  }

  if look.has_glasses { ring(pen, "#4a3a2c", 1.4, x, 0.0, 7.0) }
}

fn draw_mouth(pen: Pen, mouth: Mouth) {
  lips = "#6e2c25"
  match mouth {
    :smile => curve(pen, lips, 1.7, 0.0, 13.5, 5.5, 5.5)
    :flat => curve(pen, lips, 1.7, 0.0, 15.0, 4.0, 0.8)
    :frown => curve(pen, lips, 1.7, 0.0, 17.0, 5.0, -4.0)
    :gasp => oval(pen, lips, 0.0, 15.5, 3.2, 4.0)
    :grin => {
      shape(pen, lips, "M-8 11.5H8Q7 20 0 20Q-7 20-8 11.5")
      box(pen, "#fffdf6", -6.0, 11.8, 12.0, 3.2, radius: 1.0)
    }
  }
}

fn draw_hair_behind(pen: Pen, look: Look) {
  match look.hair {
    :bob => box(pen, look.hair_color, -24.0, -25.0, 48.0, 45.0, radius: 16.0)
    :bun => oval(pen, look.hair_color, 0.0, -27.0, 10.0, 9.0)
    :curls => oval(pen, look.hair_color, 0.0, -8.0, 24.0, 20.0)
    :bald => oval(pen, look.hair_color, 0.0, -4.0, 24.0, 11.0)
    :pigtails => {
      for side in [-1.0, 1.0] {
        oval(pen, look.hair_color, side * 21.0, 17.0, 5.0, 14.0)
        oval(pen, look.ribbon, side * 21.0, 24.0, 6.0, 3.2)
      }
    }
    :parted | :bowl | :tuft => {}
  }
}

fn draw_fringe(pen: Pen, look: Look) {
  color = look.hair_color
  match look.hair {
    :parted => shape(pen, color, "M-21 0C-25-32 25-32 21 0Q18-11 10-16Q-2-8-17-10Z")
    :bowl => shape(pen, color, "M-22 0C-25-34 25-34 22 0L18-8H-18Z")
    :pigtails | :bun => shape(pen, color, "M-21 4C-27-33 27-33 21 4Q16-11 0-16Q-16-11-21 4")
    :bob => {
      shape(pen, color, "M-22 6C-26-34 26-34 22 6L17-9Q0-12-17-9Z")
      shape(pen, look.ribbon, "M11-21L2-29V-15L20-27V-13Z")
    }
    :tuft => shape(
      pen,
      color,
      "M-21 0Q-25-16-15-22L-18-30L-7-26L-4-35L3-27L13-33L13-24Q25-18 21 0L16-12L10-9L5-14L-2-9L-8-14L-16-9Z",
    )
    :curls => {
      for (x, y) in [(-17.0, -14.0), (-9.0, -20.0), (1.0, -22.0), (10.0, -20.0), (17.0, -13.0)] {
        oval(pen, color, x, y, 7.5, 7.5)
      }
    }
    :bald => {}
  }
}
