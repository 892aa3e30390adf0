// Puts an analysis into words.
import unicode
import ./analysis { Analysis }
import ./calibration { Calibration, invert }
import ./figures { significant }
import ./peaks { Measurements }

// Lines up the rows under their headings, indented.
fn columns(headings: List<Text>, rows: List<List<Text>>) -> Text {
  lined_up =
    unicode.format_table([headings] + rows, List.filled(headings.size, unicode.Align.right))
  lined_up.lines().map(line => "  {line}\n").join("")
}

fn summary(measured: Measurements, analysis: Analysis) -> Text {
  count = measured.peaks.size.with_noun("peak", "peaks")
  limits = measured.peaks.size - measured.seen_count()
  lowest = significant(invert(analysis.searched.high), 4)
  highest = significant(invert(analysis.searched.low), 4)
  "Fitted {count} ({limits} under the floor), trying Vpi from {lowest} V to {highest} V.\n"
}

const poor_fit_warning = """
  Warning: no calibration fits these peaks within their noise, so don't rely on what follows.
  Check the peaks, --noise, --scatter and --min-vpi.

  """

fn calibration_row(index: Int, rival: Calibration) -> List<Text> {
  vpi = invert(rival.best.strength)
  (low, high) = (invert(rival.strengths.high), invert(rival.strengths.low))
  digits = figures.needed(vpi, high - low)
  [
    "{index + 1}",
    significant(vpi, digits),
    "{significant(low, digits)} to {significant(high, digits)}",
    significant(rival.best.strength, digits),
    significant(rival.best.total, 4),
    rival.best.misfit.to_fixed(2),
  ]
}

fn calibrations(analysis: Analysis) -> Text {
  rivals = analysis.rivals
  var text = if rivals.size == 1 {
    "One calibration survives:\n"
  } else {
    "{rivals.size} calibrations fit comparably well:\n"
  }

  text += columns(
    ["#", "Vpi (V)", "range (V)", "rad/V", "total height", "chi-square"],
    List.filled_by(rivals.size, index => calibration_row(index, rivals[index])),
  )

  if rivals.any(rival => rival.strengths.high == analysis.searched.high) {
    text += "A range is cut off at the lowest Vpi that was tried. To look further, lower --min-vpi.\n"
  }

  if rivals.any(rival => rival.strengths.low == analysis.searched.low) {
    text += "A range is cut off at the highest Vpi that was tried. To look further, raise --max-vpi.\n"
  }

  text
}

pub fn text(measured: Measurements, analysis: Analysis) -> Text {
  var sections: List<Text> = [summary(measured, analysis)]
  if analysis.is_poor_fit { sections.push(poor_fit_warning) }
  sections.push(calibrations(analysis))
  sections.join("\n")
}
