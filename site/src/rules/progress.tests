test "the page opens on the first class that isn't passed, and then on one with a star to win" {
  var progress = Progress {}
  expect progress.class_to_try() == :infants
  for class in Class.all {
    _ = progress.record(class, if class == :form_two { 0 } else { 3 })
  }

  expect progress.class_to_try() == :form_two
  _ = progress.record(:form_two, 2)
  expect progress.class_to_try() == :form_two
  _ = progress.record(:form_two, 3)
  expect progress.class_to_try() == :whole_school
}
