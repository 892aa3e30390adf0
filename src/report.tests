import ./bench { made_up_trial }
import ./bessel { Range }

test "a voltage is printed exactly" (units: u64) {
  volts = Volts.units(Int(units / 2))
  expect exact(volts).strip_suffix(" V") is some(digits) and Volts.read(digits) == volts
}

test "the verdict names its voltage in full" {
  expect drive_verdict(:settled(1.975308624)) == "Set 1.975308624 V."
  expect drive_verdict(:tentative(1.975308624)).starts_with("Try 1.975308624 V, and measure there")
}

fn proposal_text(pairs_apart: Int) -> Text {
  forecast = Forecast { expected: 50.0, heights: Range { low: 45.0, high: 55.0 } }
  forecasts = List.filled(3, forecast)
  next_measurement(Proposal { volts: 1.975308624, order: 7, forecasts, pairs_apart }, 3.0)
}

test "a proposal names its peak, and only says that no ranges overlap if none do" {
  expect proposal_text(3).starts_with("To tell them apart, measure order 7 at 1.975308624 V,")
  expect proposal_text(3).ends_with("\nNo two of these ranges overlap.\n")
  expect proposal_text(2).contains("\nThis separates 2 of the 3 pairs")
  expect proposal_text(1).contains("\nThis separates 1 of the 3 pairs")
  expect proposal_text(0).contains("\nNo single peak was found")
}

fn rival(low: F64, high: F64) -> Calibration {
  Calibration {
    best: made_up_trial((low + high) / 2.0, total: 1000.0, misfit: 0.0),
    strengths: Range { low, high },
  }
}

// The lines under the table, if `doubtful` is the second of two rivals.
fn cautions(doubtful: Calibration) -> List<Text> {
  analysis = Analysis {
    searched: Range { low: 0.1, high: 10.0 },
    rivals: [rival(5.0, 5.1), doubtful],
    is_poor_fit: false,
    proposal: none,
    drives: [],
    verdict: none,
  }

  calibrations(analysis).lines()[4..].map(line => "{line.cut('.').0}")
}

test cautions {
  rival(1.0, 2.0)  => []
  rival(1.0, 2.01) => ["A range spans over a factor of 2, so its Vpi means little"]
  rival(9.0, 10.0) => ["A range is cut off at the lowest Vpi that was tried"]
  rival(0.1, 0.11) => ["A range is cut off at the highest Vpi that was tried"]
}

test "a precise calibration is printed with enough figures to show its range" {
  expect calibration_row(0, rival(0.999999, 1.000001))[1..3]
    == ["3.1415927", "3.1415895 to 3.1415958"]
}
