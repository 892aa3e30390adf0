// The calibrations that are listed.
import math { pi }
import server/scenarios { CommandResult, run_command }
import ../bench { Bench, usual_noise }
import ../bessel
import ../calibration
import ../generator { Volts }
import ../main { with_tool }
import ../peaks
import ../peaks_file
import ./helpers { calibrate, recommended, rows_under, run_on }

test "a full sweep gives one calibration" with scenarios {
  expected = """
    Fitted 20 peaks (2 under the floor), trying Vpi from 0.3100 V to 3100 V.

    One calibration survives:
      #  Vpi (V)         range (V)    rad/V  total height  chi-square
      1   3.4058  3.3898 to 3.4220  0.92241          1003       12.35

    """

  with_tool(() => {
    expect calibrate("sweep") == CommandResult { stdout: expected }
  })
}

test "the carrier alone leaves rivals, which are all shown" with scenarios {
  expected = """
    Fitted 2 peaks (0 under the floor), trying Vpi from 1.200 V to 2200 V.

    3 calibrations fit comparably well:
      #  Vpi (V)       range (V)   rad/V  total height  chi-square
      1    3.400  3.367 to 3.433  0.9241         981.6        0.00
      2    2.426  2.401 to 2.450   1.295         981.6        0.00
      3    1.406  1.396 to 1.417   2.234         981.6        0.00

    To tell them apart, measure the carrier (order 0) at 4.34 V, add it to the file and run again:
      #  expected height           range
      1            154.3  138.9 to 170.4
      2  under the floor     up to 5.004
      3            48.12  38.96 to 57.63
    No two of these ranges overlap.

    """

  with_tool(() => {
    expect calibrate("carrier", "--min-vpi 1.2") == CommandResult { stdout: expected }
    expect calibrate("carrier").stdout.contains("\n10 calibrations fit")
  })
}

// The carrier's null is either between the two voltages or above them, and both fit exactly.
test "two readings beside the carrier's null leave both of their rivals" with scenarios {
  rows = "volts,order,height\n2.764,0,0.000301\n2.766,0,0.0001275\n"
  with_tool(() => {
    result =
      run_command("- --floor 1e-5 --limit 5 --step 0.001 --min-vpi 2 --want 0=0", input: rows)
    expect rows_under("2 calibrations", result.stdout).map(row => row[1]) == ["3.61830", "3.612390"]
    expect result.stdout.ends_with("settle that first.\n")
  })
}

test "peaks that hardly limit Vpi are flagged" with scenarios {
  with_tool(() => {
    expect run_on("1,1,50\n").stdout.contains("so its Vpi means little")
  })
}

data Session { strength: u8, has_sidebands: Bool, step: u32, limit: u32, percent: u8 }

test "the report has every rival, and only voltages that I can set" (session: Session)
    with scenarios {
  set_time_limit(120s)
  bench = Bench { strength: 0.3 + F64(session.strength) / 120.0 }
  var rows = "volts,order,height\n"
  for order in 0..if session.has_sidebands { 3 } else { 1 } {
    for volts in [0.0, 2.2] { rows.add("{volts},{order},{bench.height(volts, order)}\n") }
  }

  step = Volts.units(1_000_003 + Int(session.step) / 16)
  limit = step + Volts.units(Int(session.limit))
  options = "- --floor 3 --min-vpi 1 --step {step} --limit {limit} --want 0={session.percent % 101}"
  measured = peaks_file.parse(rows, usual_noise)
  count = calibration.find(measured, bessel.Range { low: pi / 2200.0, high: pi }).rivals.size
  with_tool(() => {
    result = run_command(options, input: rows)
    expect result.exit_code == 0
    shown =
      rows_under(if count == 1 { "One calibration" } else { "{count} calibrations" }, result.stdout)
    expect shown.size == count
    expect shown.any(
      row => (row[2].to_float() else 0.0) <= pi / bench.strength <= (row[4].to_float() else 0.0)
    )
    expect rows_under("To tell them apart", result.stdout).size
      == if count == 1 { 0 } else { count }

    voltages = recommended(result.stdout)
    expect voltages.size >= if count == 1 { 1 } else { count + 1 }
    expect voltages.all(volts => 0 <= volts <= limit and volts.units % step.units == 0)
  })
}
