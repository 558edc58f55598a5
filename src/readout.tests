import random

fn label(readout: Readout) -> Text { "{readout}" }

expect label(:moved(vec3(1.23456, -0.0001, -3.0))) == "x 1.235, y 0, z -3"
expect label(:scaled(vec3(1.0, 0.25, 1e21))) == "x 1×, y 0.25×, z 1000000000000000000000×"

// The label keeps the whole turns too.
expect label(:rotated(-725.5, vec3(0.0, 0.0, 1.0))) == "-725.5°"

// A power of ten needs no extra place, and a distance that's just under one does.
expect label(:moved(vec3(0.1, 0.01234, 0.0))) == "x 0.1, y 0.012, z 0"
expect label(:moved(vec3(0.0996, 0.01234, -0.0))) == "x 0.0996, y 0.0123, z 0"

// Angles and factors keep to three places.
expect label(:rotated(0.0004, vec3(0.0, 0.0, 1.0))) == "0°"
expect label(:scaled(vec3(0.01234, 0.01234, 0.01234))) == "x 0.012×, y 0.012×, z 0.012×"

fn numbers_in(text: Str) -> List<Text> { text.split(',').map(part => copy part.trim()[2..]) }

test "a move's label gives its largest distance three significant digits, in three to nine places" (
  seed: u32,
) {
  var rng = random.new(seed)
  for _ in 0..50 {
    // The largest distance is `size` times something from 1 to 10, and may be on any axis.
    power = rng.below(14) - 10
    size = F64.from_decimal(1, power)
    largest = size * (1.0 + 9.0 * rng.float()) * [1.0, -1.0][rng.below(2)]
    var distances = List.filled_by(3, at => {
      if at == 0 { largest } else { largest * (2.0 * rng.float() - 1.0).powi(5) }
    })

    rng.shuffle(edit distances)
    places = (2 - power).clamp(3, 9)
    shown = numbers_in(label(:moved(vec3(distances[0], distances[1], distances[2]))))
    for at, distance in distances {
      plain = distance.to_fixed(places).trim_end_chars("0").trim_suffix(".")
      expect shown[at] == if plain == "-0" { "0" } else { plain }
    }
  }
}
