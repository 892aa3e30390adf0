import ./bench { made_up_trial }
import ./bessel { Range }
import ./separation { Merit }

test "a voltage is printed exactly" (units: u64) {
  volts = Volts.units(Int(units / 2))
  expect exact(volts).strip_suffix(" V") is some(digits) and Volts.read(digits) == volts
}

test "the verdict names its voltage in full" {
  expect drive_verdict(:settled(1.975308624)) == "Set 1.975308624 V."
  expect drive_verdict(:tentative(1.975308624)).starts_with("Try 1.975308624 V, and measure there")
}

const three_forecasts: List<Forecast> =
  List.filled(3, Forecast { expected: 50.0, range: Range { low: 45.0, high: 55.0 } })

// The proposal's text if it parts 0, 1, 2 and 3 pairs of rivals.
fn proposal_texts(choice: Choice) -> List<Text> {
  List.filled_by(4, pairs_apart => {
    merit = Merit { pairs_apart, least_clearance: 0.0 }
    next_measurement(Proposal { volts: 1.975308624, choice, merit }, 3.0)
  })
}

test "a proposal names its peak, and only says that no ranges overlap if none do" {
  texts = proposal_texts(:peak(7, three_forecasts))
  expect texts[3].starts_with("To tell them apart, measure order 7 at 1.975308624 V,")
  expect texts[3].ends_with("\nNo two of these ranges overlap.\n")
  expect texts[2].contains("\nThis separates 2 of the 3 pairs")
  expect texts[1].contains("\nThis separates 1 of the 3 pairs")
  expect texts[0].contains("\nNo single peak was found")
}

test "a proposal of two peaks names both, and has its own words if it separates nothing" {
  texts = proposal_texts(:pair(1, 2, three_forecasts))
  expect texts[3].lines() == [
    "To tell them apart, measure orders 1 and 2 at 1.975308624 V, add them as one new spectrum and run again:",
    "  #  order 1 / sum             range",
    "  1         50.00%  45.00% to 55.00%",
    "  2         50.00%  45.00% to 55.00%",
    "  3         50.00%  45.00% to 55.00%",
    "No two of these ranges overlap.",
  ]
  expect texts[1].contains("\nThis separates 1 of the 3 pairs")
  expect texts[0].ends_with(
    "\nNo two peaks were found that are sure to separate any of them. These come closest.\n"
  )
}

test "a narrow range of percentages is printed with enough figures to show it" {
  forecast = Forecast { expected: 99.997, range: Range { low: 99.995, high: 100.0 } }
  expect percentage_row(0, forecast) == ["1", "99.99700%", "99.99500% to 100.0000%"]
}

fn rival(low: F64, high: F64) -> Calibration {
  Calibration {
    best: made_up_trial((low + high) / 2.0, total: 1000.0, misfit: 0.0),
    strengths: Range { low, high },
  }
}

// The lines under the table, if `doubtful` is the second of two rivals.
fn cautions(doubtful: Calibration) -> List<Text> {
  analysis = Analysis {
    searched: Range { low: 0.1, high: 10.0 },
    rivals: [rival(5.0, 5.1), doubtful],
    worst: none,
    proposal: none,
    wanted: Division { targets: [], tolerance_points: 1.0 },
    drives: [],
    verdict: none,
  }

  calibrations(analysis, is_labeled: false).lines()[4..].map(line => "{line.cut('.').0}")
}

test cautions {
  rival(1.0, 2.0)  => []
  rival(1.0, 2.01) => ["A range spans over a factor of 2, so its Vpi means little"]
  rival(9.0, 10.0) => ["A range is cut off at the lowest Vpi that was tried"]
  rival(0.1, 0.11) => ["A range is cut off at the highest Vpi that was tried"]
}

test "a precise calibration is printed with enough figures to show its range" {
  expect calibration_row(0, rival(0.999999, 1.000001))[1..3]
    == ["3.1415927", "3.1415895 to 3.1415958"]
}
