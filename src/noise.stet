// The noise floor, and how uncertain a height is.

// These ranges take any unit, and keep the fit's squares and ratios finite.
pub type Magnitude = F64 where 1e-30 <= it <= 1e30, "has to be from 1e-30 to 1e30"
pub type Height = F64 where -1e30 <= it <= 1e30, "has to be from -1e30 to 1e30"

pub data Noise {
  floor: Magnitude,
  background: F64,  // The standard deviation of any height, in the heights' unit.
  scatter: F64,     // A further standard deviation, as a fraction of the height.
}

// No height is trusted beyond this fraction of itself, or the fit's own rounding would look like
// thousands of rival calibrations.
const least_scatter = 1e-9

pub fn Noise.deviation(self, height: F64) -> F64 {
  relative = @scatter * height
  max((@background * @background + relative * relative).sqrt(), least_scatter * height)
}

// A peak under the floor keeps no height, so the fit can't come to depend on one.
pub type Reading = seen(Height) | under_floor

pub fn Noise.reading(self, height: Height) -> Reading {
  claim if height < @floor { result is :under_floor } else { result == :seen(height) }

  if height < @floor { :under_floor } else { :seen(height) }
}

expect Noise { floor: 9.0, background: 3.0, scatter: 0.25 }.deviation(16.0) == 5.0
