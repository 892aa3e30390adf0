// The measured peaks, and how they're read from CSV.
import csv
import format
import unicode
import ./bessel { Order, max_order }

// These ranges take any unit, and keep the fit's squares and ratios finite.
pub type Magnitude = F64 where 1e-30 <= it <= 1e30, "has to be from 1e-30 to 1e30"
pub type Height = F64 where -1e30 <= it <= 1e30, "has to be from -1e30 to 1e30"
type Drive = F64 where it == 0.0 or 1e-30 <= it <= 1e30, "has to be 0, or from 1e-30 to 1e30"
pub type SignedOrder = Int where -max_order <= it <= max_order, "has to be from -10000 to 10000"

pub data Noise {
  floor: Magnitude,
  background: F64,  // The standard deviation of any height, in the heights' unit.
  scatter: F64,     // A further standard deviation, as a fraction of the height.
}

// No height is trusted beyond this fraction of itself, or the fit's own rounding would look like
// thousands of rival calibrations.
const least_scatter = 1e-9

pub fn Noise.deviation(self, height: F64) -> F64 {
  relative = @scatter * height
  max((@background * @background + relative * relative).sqrt(), least_scatter * height)
}

// A peak under the floor keeps no height, so the fit can't come to depend on one.
pub type Reading = seen(Height) | under_floor

pub data Peak { volts: F64, order: Order, reading: Reading }

pub fn Noise.reading(self, height: Height) -> Reading {
  claim if height < @floor { result is :under_floor } else { result == :seen(height) }

  if height < @floor { :under_floor } else { :seen(height) }
}

// The peaks from `start` up to `end`, which were measured at one power.
pub data Spectrum { label: Text, start: Size, end: Size }

// In each spectrum, at least one peak was seen, and at least one was measured with the drive on.
// Peaks that have no labels are all one spectrum.
pub type Measurements {
  pub readonly peaks: List<Peak>,
  pub readonly spectra: List<Spectrum>,
  pub readonly is_labeled: Bool,
  pub readonly left_out: List<Text>,  // The labels of the spectra that aren't among these.
  pub readonly noise: Noise,
  pub readonly top_volts: F64,
}

pub table Unusable | message: LogLine {
  no_peaks         | "there are no peaks"
  nothing_seen     | "every peak is under the noise floor (heights have to be linear, not in dB)"
  never_driven     | "every peak was measured at 0 V, which says nothing about the modulator"
  no_spectrum_left | "no spectrum says anything about Vpi: each needs a peak that isn't under the floor, one above 0 V, and two different orders or voltages"
}

pub Unusable is Shown {
  fn text(self) -> LogLine { @message }
}

pub fn Measurements.new(take peaks: List<Peak>, noise: Noise) -> Measurements {
  top_volts = peaks.max_by(peak => peak.volts)?.volts else fail Unusable.no_peaks
  if peaks.all(peak => peak.reading is :under_floor) { fail Unusable.nothing_seen }
  if top_volts == 0.0 { fail Unusable.never_driven }
  whole = Spectrum { label: "", start: 0, end: peaks.size }
  Measurements { peaks, spectra: [whole], is_labeled: false, left_out: [], noise, top_volts }
}

// Whether these peaks, at an unknown power, would fit every Vpi alike.
fn says_nothing(peaks: [Peak]) -> Bool {
  peaks.all(peak => peak.reading is :under_floor)
    or peaks.all(peak => peak.volts == 0.0)
    or peaks.all(peak => peak.volts == peaks[0].volts and peak.order == peaks[0].order)
}

pub fn Measurements.labeled(by_label: Map<Text, List<Peak>>, noise: Noise) -> Measurements {
  var peaks = List<Peak>(), spectra = List<Spectrum>(), left_out = List<Text>()
  for label, own in by_label {
    if says_nothing(own) {
      left_out.push(label)
    } else {
      spectra.push(Spectrum { label, start: peaks.size, end: peaks.size + own.size })
      peaks.extend(own)
    }
  }

  top_volts = peaks.max_by(peak => peak.volts)?.volts else fail Unusable.no_spectrum_left
  Measurements { peaks, spectra, is_labeled: true, left_out, noise, top_volts }
}

pub fn Measurements.seen_count(self) -> Int { @peaks.count(peak => peak.reading is :seen(_)) }

data Row { volts: Drive, order: SignedOrder, height: Height }
Row is csv.Csv

fn read_rows(text: Str) -> List<Row> {
  csv.decode<Row>(text, ',', csv.RecordOptions { trim_cells: true })
}

spec fn Peak.is_from(self, row: Row, floor: F64) -> Bool {
  @volts == row.volts and @order == row.order.abs() and match @reading {
    :under_floor => row.height < floor
    :seen(height) => height == row.height and height >= floor
  }
}

fn Row.peak(self, noise: Noise) -> Peak {
  Peak { volts: @volts, order: @order.abs(), reading: noise.reading(@height) }
}

type Label = Text
  where not it.is_blank() and not it.has_controls(), "can't be blank or have a control character"

data LabeledRow { row: format.Flat<Row>, spectrum: Label }
LabeledRow is csv.Csv

fn read_labeled_rows(text: Str) -> List<LabeledRow> {
  csv.decode<LabeledRow>(text, ',', csv.RecordOptions { trim_cells: true })
}

// An optional field wouldn't tell a missing column from a blank label.
fn has_spectrum_column(text: Str) -> Bool {
  csv.named_reader(text, ',').names.any(name => name.trim_chars(ascii_set(" \t")) == "spectrum")
}

pub fn parse(text: Str, noise: Noise) -> Measurements {
  claim if succeeds { identical(result.noise, noise) }

  // Each row becomes a peak, which keeps no height that's under the floor.
  claim if succeeds and not result.is_labeled {
    any read_rows(given) returned rows {
      given == text
        and result.peaks.size == rows.size
        and every i, row in rows { result.peaks[i].is_from(row, noise.floor) }
    }
  }

  if not has_spectrum_column(text) {
    return Measurements(read_rows(text).map(row => row.peak(noise)), noise)
  }

  var by_label = Map<Text, List<Peak>>()
  for labeled in read_labeled_rows(text) {
    by_label.get_or_insert(unicode.trim(labeled.spectrum), []).push(labeled.row.value.peak(noise))
  }

  Measurements.labeled(by_label, noise)
}
