// Puts an analysis into words.
import printf
import unicode
import ./analysis { Analysis }
import ./calibration { Calibration, invert }
import ./drive { Division, Recommendation, Verdict }
import ./figures { significant }
import ./generator { Volts }
import ./misfit { Fit }
import ./peaks { Measurements, Spectrum }
import ./scoring { Trial }
import ./separation { Choice, Forecast, Proposal }
import ./worst_peak { WorstPeak }

// Lines up the rows under their headings, indented.
fn columns(headings: List<Text>, rows: List<List<Text>>) -> Text {
  lined_up =
    unicode.format_table([headings] + rows, List.filled(headings.size, unicode.Align.right))
  lined_up.lines().map(line => "  {line}\n").join("")
}

fn left_out_line(labels: [Text]) -> Text {
  "Left out for saying nothing about Vpi: {printf.replace_control_chars(labels.join(", "))}.\n"
}

fn summary(measured: Measurements, analysis: Analysis) -> Text {
  count = measured.peaks.size.with_noun("peak", "peaks")
  limits = measured.peaks.size - measured.seen_count()
  lowest = significant(invert(analysis.searched.high), 4)
  highest = significant(invert(analysis.searched.low), 4)
  var text = "Fitted {count} ({limits} under the floor)"
  if measured.is_labeled() {
    text += " in {measured.spectra.size.with_noun("spectrum", "spectra")}"
  }

  text += ", trying Vpi from {lowest} V to {highest} V.\n"
  if not measured.left_out.is_empty() { text += left_out_line(measured.left_out) }
  text
}

const poor_fit_warning = """
  Warning: no calibration fits these peaks within their noise, so don't rely on what follows.
  Check the peaks, --noise, --scatter and --min-vpi.

  """

fn worst_peak_line(worst: WorstPeak) -> Text {
  var peak = "order {worst.peak.order} at {significant(worst.peak.volts, 4)} V"
  if worst.label is some(label) { peak += " in spectrum {printf.replace_control_chars(label)}" }
  height: Text = match worst.peak.reading {
    :seen(seen) => significant(seen, 4)
    :under_floor => "under the floor"  // The number that was written for it may change nothing.
  }

  expected = significant(worst.expected, 4)
  "Worst peak by calibration 1: {peak}, measured {height}, expected {expected}.\n"
}

fn calibration_row(index: Int, rival: Calibration) -> List<Text> {
  vpi = invert(rival.best.strength)
  (low, high) = (invert(rival.strengths.high), invert(rival.strengths.low))
  digits = figures.needed(vpi, high - low)
  [
    "{index + 1}",
    significant(vpi, digits),
    "{significant(low, digits)} to {significant(high, digits)}",
    significant(rival.best.strength, digits),
    significant(rival.best.lowest_total(), 4),
    rival.best.misfit.to_fixed(2),
  ]
}

fn calibrations(analysis: Analysis, is_labeled: Bool) -> Text {
  // The table has a row for each rival.
  claim any columns(_, rows) returned lines {
    result.contains(lines)
      and rows.size == analysis.rivals.size
      and every i, rival in analysis.rivals { rows[i] == calibration_row(i, rival) }
  }

  rivals = analysis.rivals
  var text = if rivals.size == 1 {
    "One calibration survives:\n"
  } else {
    "{rivals.size} calibrations fit comparably well:\n"
  }

  total = if is_labeled { "lowest total" } else { "total height" }
  text += columns(
    ["#", "Vpi (V)", "range (V)", "rad/V", total, "chi-square"],
    List.filled_by(rivals.size, index => calibration_row(index, rivals[index])),
  )

  if rivals.any(rival => rival.strengths.high > 2.0 * rival.strengths.low) {
    text += "A range spans over a factor of 2, so its Vpi means little. Measure more orders or voltages.\n"
  }

  if rivals.any(rival => rival.strengths.high == analysis.searched.high) {
    text += "A range is cut off at the lowest Vpi that was tried. To look further, lower --min-vpi.\n"
  }

  if rivals.any(rival => rival.strengths.low == analysis.searched.low) {
    text += "A range is cut off at the highest Vpi that was tried. To look further, raise --max-vpi.\n"
  }

  text
}

fn spectrum_row(spectrum: Spectrum, fit: Fit) -> List<Text> {
  [
    spectrum.label else panic("only labeled spectra are listed"),
    "{spectrum.end - spectrum.start}",
    significant(fit.total, 4),
    fit.misfit.to_fixed(2),
  ]
}

fn each_spectrum(spectra: [Spectrum], best: Trial) -> Text {
  fits = columns(
    ["spectrum", "peaks", "total height", "chi-square"],
    List.filled_by(spectra.size, i => spectrum_row(spectra[i], best.fits[i])),
  )

  "Each spectrum, by calibration 1:\n{fits}"
}

// Every digit is printed, since a rounded voltage could fall between the steps.
fn exact(volts: Volts) -> Text { "{volts.text().without_trailing_zeros()} V" }

fn height_row(index: Int, forecast: Forecast, floor: F64) -> List<Text> {
  (low, high) = (forecast.range.low, forecast.range.high)
  digits = figures.needed(high, high - low)
  range = if low < floor { "up" } else { significant(low, digits) }
  [
    "{index + 1}",
    if forecast.expected <= floor {
      "under the floor"
    } else {
      significant(forecast.expected, digits)
    },
    "{range} to {significant(high, digits)}",
  ]
}

fn percentage_row(index: Int, forecast: Forecast) -> List<Text> {
  (low, high) = (forecast.range.low, forecast.range.high)
  digits = figures.needed(high, high - low)
  [
    "{index + 1}",
    "{significant(forecast.expected, digits)}%",
    "{significant(low, digits)}% to {significant(high, digits)}%",
  ]
}

// The parts of a proposal's text that differ between one peak and a pair.
data Wording {
  peaks: Text,
  how_to_add: Text,
  heading: Text,
  rows: List<List<Text>>,
  if_none_apart: Text,
}

fn wording(choice: Choice, floor: F64) -> Wording {
  match choice {
    :peak(order, heights) => Wording {
      peaks: if order == 0 { "the carrier (order 0)" } else { "order {order}" },
      how_to_add: "add it to the file",
      heading: "expected height",
      rows: List.filled_by(heights.size, i => height_row(i, heights[i], floor)),
      if_none_apart: "No single peak was found that's sure to separate any of them. This one comes closest.",
    }
    :pair(lower, higher, percentages) => Wording {
      peaks: "orders {lower} and {higher}",
      how_to_add: "add them as one new spectrum",
      heading: "order {lower} / sum",
      rows: List.filled_by(percentages.size, i => percentage_row(i, percentages[i])),
      if_none_apart: "No two peaks were found that are sure to separate any of them. These come closest.",
    }
  }
}

fn next_measurement(proposal: Proposal, floor: F64) -> Text {
  Wording { peaks, how_to_add, heading, rows, if_none_apart } = wording(proposal.choice, floor)
  (apart, pairs) = (proposal.merit.pairs_apart, rows.size * (rows.size - 1) / 2)
  verdict: Text = if apart == pairs {
    "No two of these ranges overlap."
  } else if apart > 0 {
    "This separates {apart} of the {pairs} pairs, so it may take another round."
  } else {
    if_none_apart
  }

  task = "measure {peaks} at {exact(proposal.volts)}, {how_to_add} and run again"
  "To tell them apart, {task}:\n{columns(["#", heading, "range"], rows)}{verdict}\n"
}

// Three figures could make a share that misses a fine tolerance look just like the wanted one.
fn percent_digits(wanted: Division) -> Int {
  if wanted.tolerance_points < 0.1 { 6 } else { 3 }
}

fn percent(share: F64, digits: Int) -> Text { "{significant(share * 100.0, digits)}%" }

fn drive_rows(index: Int, advice: Recommendation, wanted: Division) -> List<List<Text>> {
  digits = percent_digits(wanted)
  advice.outcomes.map(outcome => [
    "{index + 1}",
    exact(advice.volts),
    "{outcome.target.order}",
    percent(outcome.target.share, digits),
    percent(outcome.share, digits),
    "{percent(outcome.span.low, digits)} to {percent(outcome.span.high, digits)}",
    if not advice.is_reached { "missed" } else if advice.is_certain { "met" } else { "uncertain" },
  ])
}

fn drive_verdict(verdict: Verdict) -> Text {
  match verdict {
    :out_of_reach =>
      "By the fitted Vpi, no setting comes within --tolerance of that. The closest is shown."
    :poor_fit => "Don't set a voltage from so poor a fit."
    :undecided => "The voltage depends on which calibration is right, so settle that first."
    :tentative(volts) =>
      "Try {exact(volts)}, and measure there: the calibration's range could miss --tolerance."
    :settled(volts) => "Set {exact(volts)}."
  }
}

fn drive_settings(analysis: Analysis, verdict: Verdict) -> Text {
  claim result.contains(drive_verdict(verdict))

  var rows = List<List<Text>>()
  for index, advice in analysis.drives { rows.append(drive_rows(index, advice, analysis.wanted)) }
  settings = columns(["#", "drive", "order", "wanted", "expected", "range", "division"], rows)
  "For the wanted division of light:\n{settings}{drive_verdict(verdict)}\n"
}

pub fn text(measured: Measurements, analysis: Analysis) -> Text {
  claim result.contains(calibrations(analysis, measured.is_labeled()))
  claim if measured.left_out.size > 0 { result.contains(left_out_line(measured.left_out)) }
  claim if measured.is_labeled() {
    result.contains(each_spectrum(measured.spectra, analysis.rivals[0].best))
  }

  claim if analysis.is_poor_fit() { result.contains(poor_fit_warning) }
  claim if analysis.worst is some(worst) {
    result.contains(poor_fit_warning + worst_peak_line(worst))
  }

  claim if not analysis.is_poor_fit() { worst_peak_line never called }
  claim if analysis.proposal is some(next) {
    result.contains(next_measurement(next, measured.noise.floor))
  }

  claim if analysis.verdict is some(verdict) { result.ends_with(drive_settings(analysis, verdict)) }

  var sections: List<Text> = [summary(measured, analysis)]
  if analysis.worst is some(worst) { sections.push(poor_fit_warning + worst_peak_line(worst)) }
  sections.push(calibrations(analysis, measured.is_labeled()))
  if measured.is_labeled() {
    sections.push(each_spectrum(measured.spectra, analysis.rivals[0].best))
  }

  if analysis.proposal is some(next) { sections.push(next_measurement(next, measured.noise.floor)) }
  if analysis.verdict is some(verdict) { sections.push(drive_settings(analysis, verdict)) }

  sections.join("\n")
}
