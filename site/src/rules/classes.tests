import ./lookout { turning_ticks }
import ./pilot

fn places_of(sitting: Sitting) -> List<Gap> { sitting.places.map(place => place.gap) }

// The camera takes no notice of the player, so this covers every attempt that there could be.
test "each camera opens on every column, and never comes back to one with the cap off" {
  sitting = each(Class.all).sitting()
  var columns = List<Int>()
  for tick in 1..=sitting.camera.duration() {
    aim = sitting.camera.aim(tick)
    if aim.is_open and columns.last() != aim.column { columns.push(aim.column) }
  }

  expect columns.sorted() == List.filled_by(sitting.row.width, column => column)
}

test "the places are listed in the order that the camera reaches them" {
  sitting = each(Class.all).sitting()
  expect places_of(sitting).sorted_by(gap => pilot.exposure(sitting, gap)) == places_of(sitting)
}

test "no face is cut in two by the join between passes" {
  sitting = each(Class.all).sitting()
  for gap in sitting.row.gaps {
    expect not sitting.camera.legs.any(leg => gap.from() < leg.to < gap.to())
  }
}

test "a careful player can win all three stars in every class" {
  sitting = each(Class.all).sitting()
  plans =
    sitting.spare_gaps().filter_map(spare => pilot.plan(sitting, places_of(sitting) + [spare]))
  expect not plans.is_empty()
  for dashes in plans { expect pilot.play(sitting, dashes).stars() == 3 }
}

test "after the first class, a player who ignores the teachers is caught" {
  sitting = each(Class.all[1..]).sitting()
  unwatched = Sitting { ..sitting, lookout: Lookout {} }
  dashes = pilot.plan(unwatched, places_of(sitting)) else panic("there's time with nobody looking")
  expect pilot.play(sitting, dashes).conduct == :caught
}

test "no stretch of the lane comes into view without a second's warning" {
  sitting = each(Class.all).sitting()
  lookout = sitting.lookout
  for teacher in lookout.teachers {
    for tick in turning_ticks..sitting.camera.duration() {
      :glancing(side) = teacher.gaze(tick) else continue
      for earlier in tick - turning_ticks..tick by 10 {
        expect teacher.gaze(earlier).side() == side
        expect lookout.coming_sight(teacher, side, earlier) >= lookout.sight(teacher, side, tick)
      }
    }
  }
}
