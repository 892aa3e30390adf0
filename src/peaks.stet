// The measured peaks, and the spectra that they belong to.
import ./bessel { max_order }
import ./noise { Noise, Reading }
import ./screening { dark_limit_of, is_informative, says_nothing }

pub type SignedOrder = Int where -max_order <= it <= max_order, "has to be from -10000 to 10000"

// Orders n and -n are equally tall, so the sign only serves to name the peak.
pub data Peak { volts: F64, order: SignedOrder, reading: Reading }

// The peaks from `start` up to `end`, which were measured at one power. Peaks that have no labels
// are all one spectrum, whose label is none.
pub data Spectrum { label: Text?, start: Size, end: Size }

// In each spectrum, at least one peak was seen, and at least one was measured with the drive on.
pub type Measurements {
  pub readonly peaks: List<Peak>,
  pub readonly spectra: List<Spectrum>,
  pub readonly left_out: List<Text>,  // The labels of the spectra that aren't among these.
  pub readonly noise: Noise,
  pub readonly top_volts: F64,
}
  // Each peak is in exactly one spectrum.
  claim lie_end_to_end(@spectra, @peaks.size)

  // A spectrum that has no label is the only one.
  claim @spectra.size == 1 or every spectrum in @spectra { spectrum.label is not none }

spec fn lie_end_to_end(spectra: [Spectrum], size: Int) -> Bool {
  (spectra.last()?.end else 0) == size and every i, spectrum in spectra {
    spectrum.start < spectrum.end <= size
      and spectrum.start == if i == 0 { 0 } else { spectra[i - 1].end }
  }
}

pub table Unusable | message: LogLine {
  no_peaks         | "there are no peaks"
  nothing_seen     | "every peak is under the noise floor (heights have to be linear, not in dB)"
  never_driven     | "every peak was measured at 0 V, which says nothing about the modulator"
  no_spectrum_left | "no spectrum says anything about Vpi: each needs a height of at least the floor plus three times --noise, a peak above 0 V, and two different orders or voltages"
}

pub Unusable is Shown {
  fn text(self) -> LogLine { @message }
}

pub fn Measurements.new(take peaks: List<Peak>, noise: Noise) -> Measurements {
  top_volts = peaks.max_by(peak => peak.volts)?.volts else fail Unusable.no_peaks
  if peaks.all(peak => peak.reading is :under_floor) { fail Unusable.nothing_seen }
  if top_volts == 0.0 { fail Unusable.never_driven }
  whole = Spectrum { label: none, start: 0, end: peaks.size }
  Measurements { peaks, spectra: [whole], left_out: [], noise, top_volts }
}

// All of the peaks that have one label.
pub data Group { label: Text, peaks: List<Peak> }

// Whether the spectra are the informative groups, in order, each with just its own peaks.
spec fn are_kept(groups: [Group], spectra: [Spectrum], peaks: [Peak], dark_limit: F64) -> Bool {
  kept = groups.filter(group => is_informative(group.peaks, dark_limit))
  spectra.size == kept.size and every i, spectrum in spectra {
    spectrum.label == kept[i].label
      and spectrum.start <= spectrum.end <= peaks.size
      and identical(peaks[spectrum.start..spectrum.end], kept[i].peaks)
  }
}

spec fn uninformative_labels(groups: [Group], dark_limit: F64) -> [Text] {
  groups.filter(group => not is_informative(group.peaks, dark_limit)).map(group => group.label)
}

pub fn Measurements.labeled(groups: [Group], noise: Noise) -> Measurements {
  claim succeeds == any group in groups { is_informative(group.peaks, dark_limit_of(noise)) }

  // Of a spectrum that's left out, only the label remains.
  claim if succeeds {
    result.left_out == uninformative_labels(groups, dark_limit_of(noise))
  }

  claim if succeeds {
    are_kept(groups, result.spectra, result.peaks, dark_limit_of(noise))
  }

  claim if succeeds {
    any peak in result.peaks { identical(peak.volts, result.top_volts) }
  }

  claim if succeeds { result.is_labeled() and identical(result.noise, noise) }

  dark_limit = dark_limit_of(noise)
  var peaks = List<Peak>(), spectra = List<Spectrum>(), left_out = List<Text>()
  for at, group in groups {
    invariant left_out == uninformative_labels(groups[..at], dark_limit)
    invariant are_kept(groups[..at], spectra, peaks, dark_limit)

    if says_nothing(group.peaks, dark_limit) {
      left_out.push(group.label)
    } else {
      start = peaks.size
      peaks.extend(group.peaks)
      spectra.push(Spectrum { label: group.label, start, end: peaks.size })
    }
  }

  top_volts = peaks.max_by(peak => peak.volts)?.volts else fail Unusable.no_spectrum_left
  Measurements { peaks, spectra, left_out, noise, top_volts }
}

pub fn Measurements.is_labeled(self) -> Bool {
  @spectra.any(spectrum => spectrum.label is not none)
}

pub fn Measurements.seen_count(self) -> Int { @peaks.count(peak => peak.reading is :seen(_)) }
