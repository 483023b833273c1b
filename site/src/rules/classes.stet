// The classes to be photographed, from the easiest to the hardest.
import json { Json }
import ./camera { Camera }
import ./edition { todays_edition }
import ./lookout { Lookout, Prefect, Teacher }
import ./row { Gap, Row, slot_width }
import ./sitting { Place, Sitting }
import ./units { Side, ticks_in }

pub table Class | title: Str     | year: Int | family: Str {
  infants       | "Infants"      | 1926      | "Pockett"
  form_one      | "Form I"       | 1927      | "Mistry"
  form_two      | "Form II"      | 1928      | "Okafor"
  form_three    | "Form III"     | 1929      | "Bunting"
  form_four     | "Form IV"      | 1930      | "Chan"
  form_five     | "Form V"       | 1931      | "Quill"
  whole_school  | "Whole School" | 1932      | "Pockett"
}

pub Class is Json

pub fn Class.next(self) -> Class? { Class.all.get(Int(self) + 1) }

pub fn Class.sitting(self) -> Sitting {
  match self {
    :infants => infants()
    :form_one => form_one()
    :form_two => form_two()
    :form_three => form_three()
    :form_four => form_four()
    :form_five => form_five()
    :whole_school => whole_school()
  }
}

fn infants() -> Sitting {
  arrange(
    "ooo11ooooooo__ooooooo22ooo",
    ["Alfie", "Archie"],
    capped().sweep(edge(26), 125),
    teachers: [Teacher { column: slot(16) }],
  )
}

fn form_one() -> Sitting {
  arrange(
    "oo11ooooo__ooooo__ooooo__oooo22ooo",
    ["Asha", "Anika"],
    capped().sweep(edge(34), 125),
    teachers: [teacher(27, [:left], reach: 17, delay: 2.6s, glance: 1.5s, rest: 1.8s)],
  )
}

fn form_two() -> Sitting {
  arrange(
    "oo11oooo__ooooo__ooooooo__oooo__ooo22oo",
    ["Tobi", "Femi"],
    capped().sweep(edge(39), 135),
    teachers: [
      teacher(0, [:right], reach: 24, delay: 3s, glance: 3.6s, rest: 1.4s),
      teacher(21, [:left, :right], reach: 13, delay: 3.6s, glance: 1.6s, rest: 0.4s),
    ],
    prefects: [prefect(6), prefect(18), prefect(33)],
  )
}

fn form_three() -> Sitting {
  arrange(
    "oo11oooo__ooooo__ooo22ooooo__oooo__ooo33oo",
    ["Dot", "Dora", "Daisy"],
    capped().sweep(edge(42), 125),
    teachers: [
      teacher(13, [:left, :right], reach: 9, delay: 0.6s, glance: 1.3s, rest: 1s),
      teacher(31, [:left, :right], reach: 9, delay: 8.4s, glance: 1.3s, rest: 0.8s),
    ],
  )
}

fn form_four() -> Sitting {
  camera = capped().sweep(edge(13), 125).swing(edge(36), 3.5s).sweep(edge(13), 120)
  arrange(
    "oo11oooo__oooooo33oooo__oooo__oo22oo",
    ["Wen", "Wei", "Win"],
    camera,
    teachers: [teacher(26, [:left], reach: 15, delay: 3.8s, glance: 1.3s, rest: 2s)],
    prefects: [prefect(12)],
  )
}

fn form_five() -> Sitting {
  arrange(
    "oooo11oooo__oooo__oooo22oooo__oooo__oooo33oooo",
    ["Ivy", "Iris", "Ida"],
    capped().sweep(edge(46), 125),
    teachers: [
      teacher(0, [:right], reach: 23, delay: 0s, glance: 60s, rest: 0s),
      teacher(45, [:left], reach: 23, delay: 0s, glance: 60s, rest: 0s),
    ],
    prefects: [loose_lace(3, standing: 1.8s, bent: 2.2s), loose_lace(42, standing: 3.2s, bent: 2s)],
  )
}

fn whole_school() -> Sitting {
  camera = capped()
    .sweep(edge(14), 130)
    .swing(edge(48), 3.5s)
    .sweep(edge(31), 140)
    .swing(edge(14), 2s)
    .sweep(edge(31), 150)
  arrange(
    "oo11oooo__oooo__oooo33oooo__oooo__oooo22oooo__oo",
    ["Alfie", "Archie", "Albert"],
    camera,
    teachers: [
      teacher(12, [:left, :right], reach: 10, delay: 1s, glance: 1.3s, rest: 0.4s),
      teacher(24, [:left, :right], reach: 12, delay: 3s, glance: 1.8s, rest: 0.4s),
      teacher(47, [:left], reach: 20, delay: 4s, glance: 4.1s, rest: 1.2s),
    ],
    prefects: [prefect(18), loose_lace(42, standing: 1.8s, bent: 2.8s)],
  )
}

// `picture` has a character for each slot of the back row. An "o" is a child, "__" is a spare gap,
// and "11" is the place of the first of `names`.
fn arrange(
  picture: Str,
  names: [Str],
  camera: Camera,
  teachers: [Teacher],
  prefects: [Prefect] = [],
) -> Sitting {
  var gaps = List<Gap>(), places = List<Place>()
  for at in 1..picture.size {
    if picture[at] != 'o' and picture[at - 1] == picture[at] { gaps.push(Gap { center: edge(at) }) }
  }

  for i, name in names {
    at = picture.find_bytes("{i + 1}") else panic("every name has a place")
    places.push(Place { name, gap: Gap { center: edge(at + 1) } })
  }

  row = Row { width: edge(picture.size), gaps }
  Sitting { row, places, lookout: Lookout { teachers, prefects }, camera, edition: todays_edition }
}

// Every photograph begins with a moment to get ready.
fn capped() -> Camera { Camera {}.wait(1.5s) }

// `at` and `reach` are in slots.
fn teacher(
  at: Int,
  sides: [Side],
  reach: Int,
  delay: Duration,
  glance: Duration,
  rest: Duration,
) -> Teacher {
  Teacher {
    column: slot(at),
    reach: reach * slot_width,
    sides,
    delay: ticks_in(delay),
    glance: ticks_in(glance),
    rest: ticks_in(rest),
  }
}

fn prefect(at: Int) -> Prefect { Prefect { column: slot(at) } }

fn loose_lace(at: Int, standing: Duration, bent: Duration) -> Prefect {
  Prefect { column: slot(at), standing: ticks_in(standing), bent: ticks_in(bent) }
}

// The columns at the left edge of a slot, and in its middle.
fn edge(at: Int) -> Int { at * slot_width }
fn slot(at: Int) -> Int { edge(at) + slot_width / 2 }
