// Finds the peak that adds most to a calibration's chi-square.
import ./misfit
import ./peaks { Measurements, Peak }
import ./scoring { Trial }

// `label` is its spectrum's, if the file has labels. `expected` is its predicted height.
pub data WorstPeak { peak: Peak, label: Text?, expected: F64 }

// A misfit that's at least this part of the largest ties with it. Otherwise the total's rounding
// would choose between two readings that are equally far above and below their prediction.
const tying_part = 0.999_999_999

// Whether misfits[at] is within a billionth of the largest, and no earlier one is.
spec fn is_first_largest(at: Int, misfits: [F64]) -> Bool {
  0 <= at < misfits.size and any largest in misfits {
    least_tying = 0.999_999_999 * largest
    misfits[at] >= least_tying and every i, added in misfits {
      added <= largest and if i < at { added < least_tying }
    }
  }
}

fn find_first_largest(misfits: [F64]) -> Int {
  claim is_first_largest(result, misfits)

  // A peak that fits perfectly is never blamed while another is a standard deviation off.
  claim if any added in misfits { added >= 1.0 } { misfits[result] > 0.0 }

  largest = misfits.max() else panic("there's a peak")
  misfits.find_where(added => added >= tying_part * largest) else panic("one of them is largest")
}

// Whether this is the peak at that position, with its own label and predicted height.
spec fn WorstPeak.is_at(self, at: Int, measured: Measurements, predicted: [F64]) -> Bool {
  0 <= at < min(measured.peaks.size, predicted.size)
    and identical(@peak, measured.peaks[at])
    and identical(@expected, predicted[at])
    and (@label is not none) == measured.is_labeled()
    and any own in measured.spectra { own.start <= at < own.end and @label == own.label }
}

spec fn are_terms(misfits: [F64], measured: Measurements, predicted: [F64]) -> Bool {
  misfits.size == measured.peaks.size
    and predicted.size == misfits.size
    and every i, peak in measured.peaks {
      identical(misfits[i], misfit.term(peak, measured.noise, predicted[i]))
    }
}

// Whether this is the first of the peaks that add most to the trial's chi-square.
pub spec fn WorstPeak.is_worst_by(self, tried: Trial, measured: Measurements) -> Bool {
  any scoring.heights(_, _) returned predicted {
    tried.predicts(measured, predicted) and any find_first_largest(misfits) returned at {
      are_terms(misfits, measured, predicted)
        and is_first_largest(at, misfits)
        and @is_at(at, measured, predicted)
    }
  }
}

pub fn find(measured: Measurements, tried: Trial) -> WorstPeak {
  claim result.is_worst_by(tried, measured)

  predicted = scoring.heights(measured, tried)
  misfits = List.filled_by(
    measured.peaks.size,
    i => misfit.of_peak(measured.peaks[i], measured.noise, predicted[i]),
  )

  // The peaks are in order of spectrum and then of row, which is how a tie is settled.
  at = find_first_largest(misfits)
  own = measured.spectra.first_where(spectrum => spectrum.start <= at < spectrum.end)
    else panic("each peak is in a spectrum")
  WorstPeak { peak: measured.peaks[at], label: own.label, expected: predicted[at] }
}
