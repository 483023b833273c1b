// Who is in each photograph, and what they look like. A class is the same on every visit.
import random { Rng }
import ../rules/classes { Class }
import ../rules/row { slot_width }
import ../rules/sitting { Sitting }
import ./face { Hair, Look, Mouth }

// `habit` sets a pupil's own rhythm for blinking and fidgeting.
pub data Pupil { x: F64, look: Look, mouth: Mouth, extra_height: F64, habit: Int }

// `teachers` and `prefects` are in the same order as the sitting's.
pub data Cast {
  class: Class,
  sitting: Sitting,
  blazer: Text,
  twin: Look,
  back_row: List<Pupil>,
  middle_row: List<Pupil>,
  front_row: List<Pupil>,
  teachers: List<Look>,
  prefects: List<Look>,
}

pub const scarlet = "#d2362b"

const blazers: List<Text> = ["#35496b", "#35594b", "#4b4668", "#2f5566"]
const hairstyles: List<Hair> = [:parted, :parted, :bowl, :curls, :pigtails, :bob]
const mouths: List<Mouth> = [:smile, :smile, :smile, :flat, :flat, :grin, :frown]

// Each is a color of skin, and then one of hair.
const colorings: List<(Text, Text)> = [
  ("#f4cfb0", "#6b4426"),
  ("#f7d9c0", "#d9b45f"),
  ("#efc29c", "#3b2a20"),
  ("#f2cdaa", "#96683a"),
  ("#dba877", "#241c1a"),
  ("#b97f55", "#241c1a"),
  ("#935f3e", "#1e1715"),
]

const staff: List<Look> = [
  Look { skin: "#efbf9f", hair_color: "#8d8780", hair: :bald, has_mustache: true },
  Look { skin: "#f3d2b8", hair_color: "#a9a39b", hair: :bun, has_glasses: true },
  Look {
    skin: "#b07a52",
    hair_color: "#2b2320",
    hair: :parted,
    has_glasses: true,
    has_mustache: true,
  },
]

pub fn Cast.new(class: Class) -> Cast {
  sitting = class.sitting()
  slots = sitting.row.width / slot_width
  var rng = random.new(class.year)
  var back_row = line_up(edit rng, slots, slot_width / 2)
  back_row.retain(
    pupil => not sitting.row.gaps.any(gap => F64(gap.from()) < pupil.x < F64(gap.to()))
  )
  Cast {
    class,
    sitting,
    blazer: blazers[Int(class) % blazers.size],
    twin: twin_in(class),
    back_row,
    middle_row: line_up(edit rng, slots - 1, slot_width),
    front_row: line_up(edit rng, slots - 2, slot_width * 3 / 2),
    teachers: List.filled_by(
      sitting.lookout.teachers.size,
      i => staff[(i + Int(class)) % staff.size],
    ),
    prefects: sitting.lookout.prefects.map(_ => any_look(edit rng)),
  }
}

fn twin_in(class: Class) -> Look {
  plain = Look { skin: "#f8d8bc", hair_color: "#1e1715", hair: :tuft, ribbon: scarlet }
  match class {
    :infants | :whole_school => Look { ..plain, hair_color: "#e0671f", has_freckles: true }
    :form_one => Look { ..plain, skin: "#cf9868", hair: :pigtails }
    :form_two => Look { ..plain, skin: "#a06a45", hair: :curls, has_glasses: true }
    :form_three => Look { ..plain, hair_color: "#f0cd68", hair: :bob, has_freckles: true }
    :form_four => Look { ..plain, skin: "#f0cda2", has_glasses: true }
    :form_five => Look { ..plain, hair_color: "#c4501d", hair: :pigtails, has_glasses: true }
  }
}

fn line_up(edit rng: Rng, count: Size, first_column: Int) -> List<Pupil> {
  List.filled_by(count, i => Pupil {
    x: F64(first_column + i * slot_width),
    look: any_look(edit rng),
    mouth: mouths[rng.below(mouths.size)],
    extra_height: F64(rng.below(9) - 6),
    habit: rng.below(10_000),
  })
}

fn any_look(edit rng: Rng) -> Look {
  (skin, hair_color) = colorings[rng.below(colorings.size)]
  hair = hairstyles[rng.below(hairstyles.size)]
  Look { skin, hair_color, hair, has_glasses: rng.chance(0.12) }
}
