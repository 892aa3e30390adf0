// The rule for leaving a labeled spectrum out of the fit.
import ./figures
import ./noise { Noise }
import ./peaks { Peak }

// The floor plus three times the noise. A spectrum whose heights are all below this is dark: noise
// alone could have lifted them over the floor.
pub fn dark_limit_of(noise: Noise) -> F64 {
  sum = noise.background.mul_add(3.0, noise.floor)

  // As floats, 0.3 + 3 × 0.1 is over 0.6, and yet a height of 0.6 has to reach it.
  min(sum, figures.significant(sum, 15).to_float() else panic("a printed number can be read"))
}

pub spec fn is_informative(peaks: [Peak], dark_limit: F64) -> Bool {
  (any peak in peaks { peak.reading is :seen(height) and height >= dark_limit })
    and (any peak in peaks { peak.volts != 0.0 })
    and any peak in peaks {
      any other in peaks {
        peak.volts != other.volts or peak.order.abs() != other.order.abs()
      }
    }
}

// Whether these peaks may be just noise, or at an unknown power would fit every Vpi alike.
pub fn says_nothing(peaks: [Peak], dark_limit: F64) -> Bool {
  claim result != is_informative(peaks, dark_limit)

  not peaks.any(peak => peak.reading is :seen(height) and height >= dark_limit)
    or peaks.all(peak => peak.volts == 0.0)
    or peaks.all(peak => peak.volts == peaks[0].volts and peak.order.abs() == peaks[0].order.abs())
}
