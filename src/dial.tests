type Step = Int where -179 <= it <= 179

test "the dial reads the sum of its steps" (steps: List<Step>) {
  var dial = Dial.new(), total = 0
  for step in steps {
    total += step
    dial = dial.turned_to(F64((total + 180).floor_mod(360) - 180))
    expect dial.degrees() == F64(total)
  }
}

test "both names for half a turn are the same place" {
  dial = Dial.new().turned_to(90.0).turned_to(180.0)
  expect dial.degrees() == 180.0 and dial.turned_to(-180.0).degrees() == 180.0
}

test "the reading trails a count that changes too fast, and then catches up" {
  way = each(1.0, -1.0)
  var dial = Dial.new()
  for (bearing, most, expected) in [
    (170.0, 5.0, 5.0),
    (-20.0, 0.0, 5.0),
    (30.0, 180.0, 185.0),
    (30.0, 180.0, 365.0),
    (40.0, 180.0, 400.0),
  ] {
    dial = dial.turned_to(way * bearing, most)
    expect dial.degrees() == way * expected
  }
}
