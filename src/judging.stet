// Judges a misfit: whether it's comparable with the best, and whether even the best is poor.
import ./peaks { Measurements }
import ./scoring { Trial }

// How far a chi-square can be above the best one and still be comparable: three standard
// deviations.
const margin = 9.0

// The strength uses up one of the peaks that were seen, and so does each spectrum's total.
fn degrees_of_freedom(measured: Measurements) -> F64 {
  F64(max(measured.seen_count() - measured.spectra.size - 1, 1))
}

// The largest misfit that's comparable with `best`. If the peaks scatter more than their stated
// noise, the margin grows to match, so that understating the noise can't hide a rival.
pub fn threshold(measured: Measurements, best: F64) -> F64 {
  claim best.is_nan() or result >= best + 9.0

  scaled = margin * best / degrees_of_freedom(measured)
  if scaled > margin { best + scaled } else { best + margin }
}

// Whether noise would give so large a misfit less than one time in a thousand, by Wilson and
// Hilferty's approximation to the chi-square distribution.
fn is_improbable(misfit: F64, degrees_of_freedom: F64) -> Bool {
  variance = 2.0 / (9.0 * degrees_of_freedom)
  misfit > degrees_of_freedom * (1.0 - variance + 3.09 * variance.sqrt()).powi(3)
}

// Noise doesn't lift a peak by more standard deviations than this.
const highest_lift = 5.0

// How much more misfit is to be expected because a faint peak is only seen when noise lifts it over
// the floor. `predicted` has the fit's height for each peak.
fn allowance_for_lifts(measured: Measurements, predicted: [F64]) -> F64 {
  require predicted.size == measured.peaks.size

  // Unseen peaks excuse nothing by themselves, however many there are.
  claim result == 0.0 or any i, peak in measured.peaks {
    peak.reading is :seen(_) and predicted[i] < measured.noise.floor
  }

  floor = measured.noise.floor
  var allowance = 0.0
  for i, peak in measured.peaks {
    if peak.reading is :seen(_) and predicted[i] < floor {
      // This is just over the mean excess of a squared normal deviate that's known to pass `lift`.
      lift = min((floor - predicted[i]) / measured.noise.deviation(floor), highest_lift)
      allowance += lift * (lift + 0.8)
    }
  }

  // Nor do lifts add more than 0.3, on average, for each peak that stays unseen.
  min(allowance, 0.3 * F64(measured.peaks.size - measured.seen_count()))
}

pub fn is_poor_fit(measured: Measurements, best: Trial) -> Bool {
  allowance = allowance_for_lifts(measured, scoring.heights(measured, best))

  // Thousands of peaks would expose the slightest error in the stated noise, so it may be 10% low.
  is_improbable(best.misfit / (1.1 * 1.1), degrees_of_freedom(measured) + allowance)
}
