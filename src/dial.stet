// Counts turns, from bearings that wrap around.

// Degrees from the direction of the grab, the shorter way around.
pub type Bearing = F64 where -180.0 <= it <= 180.0

// The most degrees that the reading may change by at once.
pub type Sweep = F64 where 0.0 <= it <= 180.0

// Whole turns are counted apart from the bearing, so coming back to the grab reads exactly 0 or
// 360, where a sum of small steps would drift. The reading follows that count, and trails it while
// it changes too fast.
pub type Dial { turns: Int = 0, bearing: Bearing = 0.0, reading: F64 = 0.0 }
  // No count of turns that fits an Int reads more than this.
  claim @reading.abs() <= 1e22

pub fn Dial.new() -> Dial { Dial {} }

pub fn Dial.degrees(self) -> F64 { @reading }

pub fn Dial.count(self) -> F64 { F64(@turns) * 360.0 + @bearing }

// Goes to the new bearing the shorter way around, as a pointer that moved in a straight line did.
pub fn Dial.turned_to(self, bearing: Bearing, most: Sweep = 180.0) -> Dial {
  claim result.bearing == bearing
  claim result.follows(self, most)
  claim if most == 0.0 { result.reading == @reading }

  jump = bearing - @bearing
  wraps = if jump < -180.0 { 1 } else if jump > 180.0 { -1 } else { 0 }
  counted = Dial { ..self, turns: @turns + wraps, bearing }
  Dial { ..counted, reading: counted.count().clamp(@reading - most, @reading + most) }
}

// The count hasn't jumped, as it would if it wrapped around. The reading has reached the count, or
// else has gone as far toward it as it may.
pub spec fn Dial.follows(self, earlier: Dial, most: F64) -> Bool {
  (lowest, highest) = (earlier.reading - most, earlier.reading + most)
  0.0 <= most <= 180.0
    and (if -1_000_000 <= earlier.turns <= 1_000_000 {
      (@count() - earlier.count()).abs() <= 180.001
    })
    and @reading
      == if @count() < lowest { lowest } else if @count() > highest { highest } else { @count() }
}
