// Finds the peak that adds most to a calibration's chi-square.
import ./misfit
import ./peaks { Measurements, Peak }
import ./search { Trial }

// `label` is its spectrum's, if the file has labels. `expected` is its predicted height.
pub data WorstPeak { peak: Peak, label: Text?, expected: F64 }

// A misfit that's at least this part of the largest ties with it. Otherwise the total's rounding
// would choose between two readings that are equally far above and below their prediction.
const tying_part = 0.999_999_999

fn find_first_largest(misfits: [F64]) -> Int {
  largest = misfits.max() else panic("there's a peak")
  misfits.find_where(added => added >= tying_part * largest) else panic("one of them is largest")
}

pub fn find(measured: Measurements, tried: Trial) -> WorstPeak {
  predicted = search.heights(measured, tried)
  misfits = List.filled_by(
    measured.peaks.size,
    i => misfit.of_peak(measured.peaks[i], measured.noise, predicted[i]),
  )

  // The peaks are in order of spectrum and then of row, which is how a tie is settled.
  at = find_first_largest(misfits)
  own = measured.spectra.first_where(spectrum => spectrum.start <= at < spectrum.end)
    else panic("each peak is in a spectrum")
  WorstPeak {
    peak: measured.peaks[at],
    label: if measured.is_labeled { own.label } else { none },
    expected: predicted[at],
  }
}
