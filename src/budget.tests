test "a meter is only spent once it's over its limit" {
  (steps, is_spent, is_spent_twice_over) =
    each((10, false, false), (11, true, false), (20, true, false), (21, true, true))
  var meter = Meter(10)
  meter.charge(steps)
  expect (meter.is_spent(), meter.is_spent_twice_over()) == (is_spent, is_spent_twice_over)
  expect meter.left() == 10 - steps
}
