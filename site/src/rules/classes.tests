import ./lookout { turning_ticks }
import ./moments
import ./pilot
import ./recording { Hold }

fn places_of(sitting: Sitting) -> List<Gap> { sitting.places.map(place => place.gap) }

// The camera takes no notice of the player, so this covers every attempt that there could be.
test "each camera opens on every column, and never comes back to one with the cap off" {
  sitting = each(Class.all).sitting()
  var columns = List<Int>()
  for tick in 1..=sitting.camera.duration() {
    aim = sitting.camera.aim(tick)
    if aim.is_open and columns.last() != aim.column { columns.push(aim.column) }
  }

  expect columns.sorted() == List.filled_by(sitting.row.width, column => column)
}

test "the places are listed in the order that the camera reaches them" {
  sitting = each(Class.all).sitting()
  expect places_of(sitting).sorted_by(gap => pilot.exposure(sitting, gap)) == places_of(sitting)
}

test "no face is cut in two by the join between passes" {
  sitting = each(Class.all).sitting()
  for gap in sitting.row.gaps {
    expect not sitting.camera.legs.any(leg => gap.from() < leg.to < gap.to())
  }
}

test "a careful player can win all three stars in every class" {
  sitting = each(Class.all).sitting()
  plans =
    sitting.spare_gaps().filter_map(spare => pilot.plan(sitting, places_of(sitting) + [spare]))
  expect not plans.is_empty()
  for holds in plans { expect pilot.play(sitting, holds).stars() == 3 }
}

fn heedless_holds(sitting: Sitting) -> List<Hold> {
  unwatched = Sitting { ..sitting, lookout: Lookout {} }
  pilot.plan(unwatched, places_of(sitting)) else panic("there's time with nobody looking")
}

test "a player who ignores the teacher in Form I is seen for 0.525 seconds, and gets one star" {
  sitting = Class.form_one.sitting()
  holds = heedless_holds(sitting)
  expect pilot.fly(sitting, holds).ticks_seen == 105 and pilot.play(sitting, holds).stars() == 1
}

test "after Form I, a player who ignores the teachers is caught" {
  sitting = each(Class.all[2..]).sitting()
  expect pilot.play(sitting, heedless_holds(sitting)).conduct == :caught
}

test "a catch takes 0.6 seconds in every class" {
  expect each(Class.all).sitting().edition.patience == 120
}

test "in Form I, a run that's seen for 0.595 seconds earns a star, and one a tick sooner is caught" {
  sitting = Class.form_one.sitting()
  spared = [Hold { side: :right, from: 627, to: 1447 }]
  expect pilot.fly(sitting, spared).ticks_seen == 119 and pilot.play(sitting, spared).stars() == 1

  sooner = [Hold { side: :right, from: 626, to: 1446 }]
  caught = moments.moments(sitting, sooner).first_where(moment => moment.event == :caught)
  expect caught?.tick == 1019 and pilot.play(sitting, sooner).stars() == 0
}

test "no stretch of the lane comes into view without a second's warning" {
  sitting = each(Class.all).sitting()
  lookout = sitting.lookout
  for teacher in lookout.teachers {
    for tick in turning_ticks..sitting.camera.duration() {
      :glancing(side) = teacher.gaze(tick) else continue
      for earlier in tick - turning_ticks..tick by 10 {
        expect teacher.gaze(earlier).side() == side
        expect lookout.coming_sight(teacher, side, earlier) >= lookout.sight(teacher, side, tick)
      }
    }
  }
}
