// Reads the measured peaks from CSV.
import csv
import format
import unicode
import ./noise { Height, Noise }
import ./peaks { Group, Measurements, Peak, SignedOrder }

type Drive = F64 where it == 0.0 or 1e-30 <= it <= 1e30, "has to be 0, or from 1e-30 to 1e30"

data Row { volts: Drive, order: SignedOrder, height: Height }
Row is csv.Csv

fn read_rows(text: Str) -> List<Row> {
  csv.decode<Row>(text, ',', csv.RecordOptions { trim_cells: true })
}

spec fn is_from(peak: Peak, row: Row, floor: F64) -> Bool {
  peak.volts == row.volts and peak.order == row.order and match peak.reading {
    :under_floor => row.height < floor
    :seen(height) => height == row.height and height >= floor
  }
}

fn Row.peak(self, noise: Noise) -> Peak {
  Peak { volts: @volts, order: @order, reading: noise.reading(@height) }
}

type Label = Text
  where not it.is_blank() and not it.has_controls(), "can't be blank or have a control character"

data LabeledRow { row: format.Flat<Row>, spectrum: Label }
LabeledRow is csv.Csv

fn read_labeled_rows(text: Str) -> List<LabeledRow> {
  csv.decode<LabeledRow>(text, ',', csv.RecordOptions { trim_cells: true })
}

fn LabeledRow.label(self) -> Text { unicode.trim(@spectrum) }

// Whether each label has a group, whose peaks are from just the rows with that label.
spec fn are_from(groups: [Group], rows: [LabeledRow], floor: F64) -> Bool {
  (every row in rows {
    any group in groups { group.label == row.label() }
  })
    and every group in groups {
      own = rows.filter(row => row.label() == group.label)
      group.peaks.size == own.size
        and every i, peak in group.peaks { is_from(peak, own[i].row.value, floor) }
    }
}

fn group_rows(rows: [LabeledRow], noise: Noise) -> List<Group> {
  claim are_from(result, rows, noise.floor)

  rows.group_by(row => row.label()).map((label, own) => {
    Group { label, peaks: own.map(labeled => labeled.row.value.peak(noise)) }
  })
}

fn read_headings(text: Str) -> List<Text> {
  csv.named_reader(text, ',').names.map(name => "{name.trim_chars(ascii_set(" \t"))}")
}

// Whether a heading is `spectrum` but for capitals or Unicode spaces. If such a column were ignored
// like any other, its spectra would be fitted at one power.
fn is_inexact_heading(heading: Str) -> Bool {
  heading != "spectrum" and unicode.trim(heading).lower_ascii() == "spectrum"
}

pub type InexactHeading {}

pub InexactHeading is Shown {
  fn text(self) -> LogLine {
    "write the labels' heading as `spectrum`, with no capitals and no spaces around it"
  }
}

pub fn parse(text: Str, noise: Noise) -> Measurements {
  claim if succeeds { identical(result.noise, noise) }

  // Each row becomes a peak, which keeps no height that's under the floor.
  claim if succeeds and not result.is_labeled() {
    any read_rows(given) returned rows {
      given == text
        and result.peaks.size == rows.size
        and every i, row in rows { is_from(result.peaks[i], row, noise.floor) }
    }
  }

  // So does each row that has a label, unless its spectrum is left out.
  claim if succeeds and result.is_labeled() {
    any read_labeled_rows(given) returned rows {
      given == text
        and any Measurements.labeled(groups, _) returned measured {
          are_from(groups, rows, noise.floor) and identical(measured, result)
        }
    }
  }

  headings = read_headings(text)
  if headings.any(heading => is_inexact_heading(heading)) { fail InexactHeading {} }

  // An optional field in Row wouldn't tell a missing column from a blank label.
  if not headings.has("spectrum") {
    return Measurements(read_rows(text).map(row => row.peak(noise)), noise)
  }

  Measurements.labeled(group_rows(read_labeled_rows(text), noise), noise)
}
