type Step = Int where -179 <= it <= 179

test "the dial reads the sum of its steps" (steps: List<Step>) {
  var dial = Dial.new(), total = 0
  for step in steps {
    total += step
    dial = dial.turned_to(F64((total + 180).floor_mod(360) - 180))
    expect dial.degrees() == F64(total)
  }
}

test "both names for half a turn are the same place" {
  dial = Dial.new().turned_to(90.0).turned_to(180.0)
  expect dial.degrees() == 180.0 and dial.turned_to(-180.0).degrees() == 180.0
}
