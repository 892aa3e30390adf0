// Scores one modulator strength, in radians per volt, against the peaks, and predicts their
// heights.
import ./bessel { Bessel, Order, Range }
import ./misfit { Fit }
import ./peaks { Measurements, Spectrum }

// `fits` has one for each spectrum, and `misfit` is the sum of theirs.
pub data Trial { strength: F64, fits: List<Fit>, misfit: F64 }

pub fn Trial.lowest_total(self) -> F64 {
  @fits.min_by(fit => fit.total)?.total else panic("there's a spectrum")
}

// Each peak's J_n at this strength.
pub fn amplitudes(measured: Measurements, strength: F64) -> List<F64> {
  claim any Bessel.jn(orders, depths) returned answer {
    asks_for(measured, strength, orders, depths) and identical(answer, result)
  }

  Bessel.jn(
    measured.peaks.map(peak => peak.order.abs()),
    measured.peaks.map(peak => strength * peak.volts),
  )
}

fn squared(amplitudes: [F64]) -> List<Range> {
  amplitudes.map(amplitude => Range.at(amplitude * amplitude))
}

// Whether each spectrum's misfit is the chi-square of its amplitudes at its own total, and they add
// up to the trial's.
spec fn Trial.has_misfit_of(self, measured: Measurements, amplitudes: [F64]) -> Bool {
  shares = amplitudes.map(amplitude => amplitude * amplitude)
  misfit.are_chi_squares(@fits, measured, shares)
    and identical(@misfit, @fits.sum(fit => fit.misfit))
}

spec fn asks_for(measured: Measurements, strength: F64, orders: [Order], depths: [F64]) -> Bool {
  orders.size == measured.peaks.size
    and depths.size == orders.size
    and every i, peak in measured.peaks {
      orders[i] == peak.order.abs() and identical(depths[i], strength * peak.volts)
    }
}

// Whether the misfit is the chi-square of what jn gave for these peaks, at the trial's strength.
pub spec fn Trial.is_scored(self, measured: Measurements) -> Bool {
  any Bessel.jn(orders, depths) returned answer {
    asks_for(measured, @strength, orders, depths) and @has_misfit_of(measured, answer)
  }
}

// The trial of a strength whose amplitudes are already known.
pub fn trial_of(measured: Measurements, strength: F64, amplitudes: [F64]) -> Trial {
  claim identical(result.strength, strength) and result.has_misfit_of(measured, amplitudes)

  fits = misfit.best_for_each(measured, squared(amplitudes))
  sum = fits.sum(fit => fit.misfit)
  Trial { strength, fits, misfit: sum }
}

pub fn trial(measured: Measurements, strength: F64) -> Trial {
  claim identical(result.strength, strength) and result.is_scored(measured)

  trial_of(measured, strength, amplitudes(measured, strength))
}

// Whether each height is its spectrum's total times the share that jn gave, at the trial's
// strength.
pub spec fn Trial.predicts(self, measured: Measurements, predicted: [F64]) -> Bool {
  predicted.size == measured.peaks.size
    and any Bessel.jn(orders, depths) returned answer {
      asks_for(measured, @strength, orders, depths)
        and @has_heights(measured.spectra, answer, predicted)
    }
}

spec fn Trial.has_heights(self, spectra: [Spectrum], amplitudes: [F64], predicted: [F64]) -> Bool {
  every i, spectrum in spectra {
    every at in spectrum.start..spectrum.end {
      i < @fits.size
        and at < predicted.size
        and at < amplitudes.size
        and identical(predicted[at], @fits[i].total * (amplitudes[at] * amplitudes[at]))
    }
  }
}

// The height that a trial predicts for each peak, from its own spectrum's total.
pub fn heights(measured: Measurements, tried: Trial) -> List<F64> {
  claim tried.predicts(measured, result)

  found = amplitudes(measured, tried.strength)
  var predicted = List<F64>()
  for i, spectrum in measured.spectra {
    invariant predicted.size == if i == 0 { 0 } else { measured.spectra[i - 1].end }
    invariant tried.has_heights(measured.spectra[..i], found, predicted)

    (own, total) = (found[spectrum.start..spectrum.end], tried.fits[i].total)
    predicted.append(own.map(amplitude => total * (amplitude * amplitude)))
  }

  predicted
}

// The totals that fit within `threshold` at this strength.
pub fn totals_within(measured: Measurements, strength: F64, threshold: F64) -> Range {
  require not measured.is_labeled()

  misfit.totals_within(
    measured.peaks,
    measured.noise,
    squared(amplitudes(measured, strength)),
    threshold,
  )
}
