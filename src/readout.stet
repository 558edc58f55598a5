// What a drag amounts to so far, and its label.

import vectors { vec3 }

import ./geometry { Vec3 }

// Each is the total since the grab. `moved` is in world units along each of the handles' axes.
// `rotated` is in degrees, with whole turns included, counterclockwise about a unit vector in the
// world. `scaled` is the factor along each of the handles' axes.
pub type Readout = moved(Vec3) | rotated(F64, Vec3) | scaled(Vec3)

pub Readout is Shown {
  fn text(self) -> Text {
    match self {
      :moved(by) => {
        places = places_for(by.max_abs_component())
        "x {number(by.x, places)}, y {number(by.y, places)}, z {number(by.z, places)}"
      }
      :rotated(degrees, _) => "{number(degrees)}°"
      :scaled(by) => "x {number(by.x)}×, y {number(by.y)}×, z {number(by.z)}×"
    }
  }
}

type Places = Int where 3 <= it <= 9

// Returns as many places as give the distance three significant digits.
fn places_for(distance: F64) -> Places {
  3 + [0.1, 0.01, 1e-3, 1e-4, 1e-5, 1e-6].count(power => distance < power)
}

// Adding 0 turns -0 into 0.
fn number(value: F64, places: Places = 3) -> Text {
  (value.round_to(places) + 0.0).without_exponent()
}

pub spec fn Readout.is_nothing(self) -> Bool {
  match self {
    :moved(by) => by == Vec3.zero()
    :rotated(degrees, _) => degrees == 0.0
    :scaled(by) => by == vec3(1.0, 1.0, 1.0)
  }
}
