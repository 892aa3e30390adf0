// These tests run the real main, and the real jn, on a simulated machine.
import math { pi }
import server/scenarios { CommandResult, run_command }
import ./bench { Bench }
import ./bessel
import ./calibration
import ./end_to_end/helpers {
  calibrate, carrier, drifting, recommended, rows_under, run_labeled, run_on, sweep, two_spectra,
}
import ./generator { Volts }

pub fn with_tool(scene: fn()) {
  scenarios.run(main, autostart: false, files: [("sweep", sweep), ("carrier", carrier)], scene)
}

test "a full sweep gives one calibration" with scenarios {
  expected = """
    Fitted 20 peaks (2 under the floor), trying Vpi from 0.3100 V to 3100 V.

    One calibration survives:
      #  Vpi (V)         range (V)    rad/V  total height  chi-square
      1   3.4058  3.3898 to 3.4220  0.92241          1003       12.35

    """

  with_tool(() => {
    expect calibrate("sweep") == CommandResult { stdout: expected }
  })
}

test "the carrier alone leaves rivals, which are all shown" with scenarios {
  expected = """
    Fitted 2 peaks (0 under the floor), trying Vpi from 1.200 V to 2200 V.

    3 calibrations fit comparably well:
      #  Vpi (V)       range (V)   rad/V  total height  chi-square
      1    3.400  3.367 to 3.433  0.9241         981.6        0.00
      2    2.426  2.401 to 2.450   1.295         981.6        0.00
      3    1.406  1.396 to 1.417   2.234         981.6        0.00

    To tell them apart, measure the carrier (order 0) at 4.34 V, add it to the file and run again:
      #  expected height           range
      1            154.3  138.9 to 170.4
      2  under the floor     up to 5.004
      3            48.12  38.96 to 57.63
    No two of these ranges overlap.

    """

  with_tool(() => {
    expect calibrate("carrier", "--min-vpi 1.2") == CommandResult { stdout: expected }
    expect calibrate("carrier").stdout.contains("\n10 calibrations fit")
  })
}

// The carrier's null is either between the two voltages or above them, and both fit exactly.
test "two readings beside the carrier's null leave both of their rivals" with scenarios {
  rows = "volts,order,height\n2.764,0,0.000301\n2.766,0,0.0001275\n"
  with_tool(() => {
    result =
      run_command("- --floor 1e-5 --limit 5 --step 0.001 --min-vpi 2 --want 0=0", input: rows)
    expect rows_under("2 calibrations", result.stdout).map(row => row[1]) == ["3.61830", "3.612390"]
    expect result.stdout.ends_with("settle that first.\n")
  })
}

// The carrier is under the floor on both sides of its null, so a stretch of Vpi fits exactly.
const null_found = "0,0,1000\n2.6,0,0\n"

test "the voltage at which the carrier vanished is the one to set for its null" with scenarios {
  with_tool(() => {
    printed = run_on(null_found, "--min-vpi 2 --want 0=0").stdout
    expect printed.contains("  1    3.393  3.191 to 3.615  0.9258          1000        0.00\n")
    expect printed.ends_with("\nSet 2.6 V.\n")
  })
}

test "a division is worked out from the middle of a level stretch" with scenarios {
  expected = """
    Fitted 2 peaks (1 under the floor), trying Vpi from 2.000 V to 2600 V.

    One calibration survives:
      #  Vpi (V)       range (V)   rad/V  total height  chi-square
      1    3.393  3.191 to 3.615  0.9258          1000        0.00

    For the wanted division of light:
      #   drive  order  wanted  expected           range   division
      1  1.55 V      0   30.0%     30.0%  24.7% to 35.4%  uncertain
      1  1.55 V      1   30.0%     30.0%  28.3% to 31.5%  uncertain
    Try 1.55 V, and measure there: the calibration's range could miss --tolerance.

    """

  with_tool(() => {
    expect run_on(null_found, "--min-vpi 2 --want 0=30 --want 1=30")
      == CommandResult { stdout: expected }
  })
}

test "a null between the generator's steps gets the nearest one" with scenarios {
  expected = """
    Fitted 2 peaks (1 under the floor), trying Vpi from 2.000 V to 2620 V.

    One calibration survives:
      #  Vpi (V)       range (V)   rad/V  total height  chi-square
      1    3.419  3.216 to 3.643  0.9188          1000        0.00

    For the wanted division of light:
      #  drive  order  wanted  expected         range  division
      1  2.6 V      0      0%  0.00698%  0% to 0.759%       met
    Set 2.6 V.

    """

  options = "- --floor 3 --limit 5 --step 0.05 --min-vpi 2 --want 0=0"
  with_tool(() => {
    expect run_command(options, input: "volts,order,height\n0,0,1000\n2.62,0,0\n")
      == CommandResult { stdout: expected }
  })
}

test "the total height is that of the level stretch's middle" with scenarios {
  expected = """
    Fitted 2 peaks (1 under the floor), trying Vpi from 2.000 V to 2600 V.

    One calibration survives:
      #  Vpi (V)       range (V)   rad/V  total height  chi-square
      1    3.400  3.205 to 3.628  0.9241         999.9        0.00

    For the wanted division of light:
      #   drive  order  wanted  expected           range   division
      1  1.22 V      0   50.0%     49.9%  45.3% to 54.7%  uncertain
    Try 1.22 V, and measure there: the calibration's range could miss --tolerance.

    """

  with_tool(() => {
    expect run_on("2.6,0,0\n2.6,1,270\n", "--min-vpi 2 --want 0=50")
      == CommandResult { stdout: expected }
  })
}

test "each rival and its forecast come from the middle of its own stretch" with scenarios {
  expected = """
    Fitted 2 peaks (1 under the floor), trying Vpi from 1.200 V to 2600 V.

    2 calibrations fit comparably well:
      #  Vpi (V)       range (V)   rad/V  total height  chi-square
      1    3.393  3.191 to 3.615  0.9258          1000        0.00
      2    1.479  1.419 to 1.543   2.124          1000        0.00

    To tell them apart, measure order 1 at 1.81 V, add it to the file and run again:
      #  expected height           range
      1            332.0  289.8 to 372.7
      2  under the floor     up to 7.047
    No two of these ranges overlap.

    For the wanted division of light:
      #   drive  order  wanted  expected           range   division
      1  1.22 V      0   50.0%     49.8%  45.0% to 54.5%  uncertain
      2  0.53 V      0   50.0%     50.0%  46.8% to 53.2%  uncertain
    The voltage depends on which calibration is right, so settle that first.

    """

  with_tool(() => {
    expect run_on(null_found, "--min-vpi 1.2 --want 0=50") == CommandResult { stdout: expected }
  })
}

test "only the part of a level stretch that was searched counts" with scenarios {
  expected = """
    Fitted 2 peaks (1 under the floor), trying Vpi from 3.400 V to 2600 V.

    One calibration survives:
      #  Vpi (V)       range (V)   rad/V  total height  chi-square
      1    3.473  3.400 to 3.615  0.9046          1000        0.00
    A range is cut off at the lowest Vpi that was tried. To look further, lower --min-vpi.

    For the wanted division of light:
      #   drive  order  wanted  expected           range   division
      1  1.25 V      0   50.0%     49.7%  48.1% to 52.7%  uncertain
    Try 1.25 V, and measure there: the calibration's range could miss --tolerance.

    """

  with_tool(() => {
    expect run_on(null_found, "--min-vpi 3.4 --want 0=50") == CommandResult { stdout: expected }
  })
}

test "the number written for a peak under the floor changes nothing" with scenarios {
  with_tool(() => {
    reports =
      ["-5", "0", "2.999", "3"].map(height => { run_on("0,0,1000\n2.6,0,{height}\n").stdout })

    expect reports[0] == reports[1] and reports[1] == reports[2] and reports[2] != reports[3]
  })
}

test "a range that reaches the end of the search is flagged" with scenarios {
  with_tool(() => {
    expect calibrate("sweep", "--min-vpi 3.4").stdout.contains("lower --min-vpi")
    expect calibrate("sweep", "--max-vpi 3.41").stdout.contains("raise --max-vpi")
  })
}

test "a range that --max-vpi cuts off leaves the division uncertain" with scenarios {
  expected = """
    Fitted 4 peaks (0 under the floor), trying Vpi from 3.000 V to 3.360 V.

    One calibration survives:
      #  Vpi (V)       range (V)   rad/V  total height  chi-square
      1    3.360  3.307 to 3.360  0.9350          1015       12.01
    A range is cut off at the highest Vpi that was tried. To look further, raise --max-vpi.

    For the wanted division of light:
      #  drive  order  wanted  expected           range   division
      1  1.2 V      0   50.0%     50.3%  49.1% to 50.3%  uncertain
    Try 1.2 V, and measure there: the calibration's range could miss --tolerance.

    """

  with_tool(() => {
    expect run_on(two_spectra, "--min-vpi 3 --max-vpi 3.36 --want 0=50")
      == CommandResult { stdout: expected }
  })
}

test "a range that --min-vpi cuts off leaves the division uncertain" with scenarios {
  expected = """
    Fitted 4 peaks (0 under the floor), trying Vpi from 3.430 V to 2000 V.

    One calibration survives:
      #  Vpi (V)       range (V)   rad/V  total height  chi-square
      1    3.430  3.430 to 3.471  0.9159         987.5        6.47
    A range is cut off at the lowest Vpi that was tried. To look further, lower --min-vpi.

    For the wanted division of light:
      #   drive  order  wanted  expected           range   division
      1  1.57 V      0   30.0%     29.8%  29.8% to 30.9%  uncertain
      1  1.57 V      1   30.0%     30.1%  29.8% to 30.1%  uncertain
    Try 1.57 V, and measure there: the calibration's range could miss --tolerance.

    """

  with_tool(() => {
    expect run_on(two_spectra, "--min-vpi 3.43 --want 0=30 --want 1=30")
      == CommandResult { stdout: expected }
  })
}

test "bounds that cut nothing off leave the division met" with scenarios {
  expected = """
    Fitted 4 peaks (0 under the floor), trying Vpi from 3.000 V to 4.000 V.

    One calibration survives:
      #  Vpi (V)       range (V)   rad/V  total height  chi-square
      1    3.400  3.365 to 3.435  0.9240          1000        0.00

    For the wanted division of light:
      #   drive  order  wanted  expected           range  division
      1  1.22 V      0   50.0%     49.9%  49.2% to 50.7%       met
    Set 1.22 V.

    """

  with_tool(() => {
    expect run_on(two_spectra, "--min-vpi 3 --max-vpi 4 --want 0=50")
      == CommandResult { stdout: expected }
  })
}

test "a range that the default search cuts off leaves the division uncertain" with scenarios {
  with_tool(() => {
    printed = run_on("0,0,1000\n1,0,1000\n", "--want 0=100").stdout
    expect printed.contains("raise --max-vpi") and printed.contains("uncertain\nTry 0 V")
  })
}

test "only the rival whose range is cut off has its division called uncertain" with scenarios {
  with_tool(() => {
    printed = calibrate("carrier", "--min-vpi 1.4 --want 0=0").stdout
    expect rows_under("For the wanted division", printed).map(row => row[row.size - 1])
      == ["met", "met", "uncertain"]
  })
}

test "peaks that hardly limit Vpi are flagged" with scenarios {
  with_tool(() => {
    expect run_on("1,1,50\n").stdout.contains("so its Vpi means little")
  })
}

// A first sideband never has over 33.86% of the light.
test "a share may be off by one point, unless --tolerance says otherwise" with scenarios {
  with_tool(() => {
    expect calibrate("sweep", "--want 1=34.8").stdout.ends_with("\nSet 2 V.\n")
    expect calibrate("sweep", "--want 1=34.9").stdout.ends_with("The closest is shown.\n")
    expect calibrate("sweep", "--want 1=34.9 --tolerance 1.1").stdout.ends_with("\nSet 2 V.\n")
  })
}

// The carrier passes -48 dB on both sides of its null, and only the higher side has a step near it.
test "a faint share isn't called out of reach when a step beside the null gives it" with scenarios {
  options = "--floor 3 --limit {each(5, 10)} --step 0.005 --want 0=0.0015 --tolerance 0.0003"
  with_tool(() => {
    expect run_command("sweep {options}").stdout.contains("\nTry 2.615 V")
  })
}

test "the voltage for a wanted division is printed with the shares that it gives" with scenarios {
  expected = """
    For the wanted division of light:
      #   drive  order  wanted  expected           range  division
      1  1.56 V      0   30.0%     29.8%  29.4% to 30.2%       met
      1  1.56 V      1   30.0%     30.1%  30.0% to 30.2%       met
    Set 1.56 V.

    """

  with_tool(() => {
    expect calibrate("sweep", "--want 0=30 --want -1=30").stdout.ends_with(expected)
  })
}

test "no voltage is given as settled unless it is" with scenarios {
  with_tool(() => {
    expect calibrate("sweep", "--want 1=50").stdout
      .contains("missed\nBy the fitted Vpi, no setting")
    expect calibrate("sweep", "--want 0=30 --tolerance 0.3").stdout
      .contains("uncertain\nTry 1.56 V")
    expect calibrate("carrier", "--want 0=0").stdout.contains("depends on which calibration")
    expect calibrate("sweep", "--want 0=0 --scatter 0").stdout.ends_with("so poor a fit.\n")
  })
}

test "a voltage that suits two rivals is only settled if it suits both of their ranges"
    with scenarios {
  twins = "volts,order,height\n0,0,1000\n2,0,10\n"
  options = "- --floor 3 --limit 2.02 --step 2.02 --min-vpi 2 --want 0=1"
  expected = """
      #   drive  order  wanted  expected            range   division
      1  2.02 V      0   1.00%    0.770%  0.502% to 1.05%        met
      2  2.02 V      0   1.00%     1.26%  0.909% to 1.61%  uncertain
    Try 2.02 V, and measure there: the calibration's range could miss --tolerance.

    """

  with_tool(() => {
    expect run_command("{options} --tolerance 0.55", input: twins).stdout.ends_with(expected)
    expect run_command("{options} --tolerance 0.7", input: twins).stdout
      .ends_with("\nSet 2.02 V.\n")
    expect run_command("{options} --tolerance 0.245", input: twins).stdout
      .ends_with("settle that first.\n")
  })
}

test "a voltage is printed in full, and stops at the last step within the limit" with scenarios {
  with_tool(() => {
    result = run_command("sweep --floor 3 --limit 2 --step 0.123456789 --want 0=0")
    expect result.stdout.contains("  1  1.975308624 V  ")
    expect run_command("sweep --floor 3 --limit 2 --step 3").exit_code == 2
    expect run_command("sweep --floor 3 --limit 2 --step 0").exit_code == 2
  })
}

data Session { strength: u8, has_sidebands: Bool, step: u32, limit: u32, percent: u8 }

test "the report has every rival, and only voltages that I can set" (session: Session)
    with scenarios {
  set_time_limit(120s)
  bench = Bench { strength: 0.3 + F64(session.strength) / 120.0 }
  var rows = "volts,order,height\n"
  for order in 0..if session.has_sidebands { 3 } else { 1 } {
    for volts in [0.0, 2.2] { rows.add("{volts},{order},{bench.height(volts, order)}\n") }
  }

  step = Volts.units(1_000_003 + Int(session.step) / 16)
  limit = step + Volts.units(Int(session.limit))
  options = "- --floor 3 --min-vpi 1 --step {step} --limit {limit} --want 0={session.percent % 101}"
  measured = peaks.parse(rows, Noise { floor: 3.0, background: 1.0, scatter: 0.02 })
  count = calibration.find(measured, bessel.Range { low: pi / 2200.0, high: pi }).rivals.size
  with_tool(() => {
    result = run_command(options, input: rows)
    expect result.exit_code == 0
    shown =
      rows_under(if count == 1 { "One calibration" } else { "{count} calibrations" }, result.stdout)
    expect shown.size == count
    expect shown.any(
      row => (row[2].to_float() else 0.0) <= pi / bench.strength <= (row[4].to_float() else 0.0)
    )
    expect rows_under("To tell them apart", result.stdout).size
      == if count == 1 { 0 } else { count }

    voltages = recommended(result.stdout)
    expect voltages.size >= if count == 1 { 1 } else { count + 1 }
    expect voltages.all(volts => 0 <= volts <= limit and volts.units % step.units == 0)
  })
}

// A data sheet's bounds on Vpi, which are 6% apart. They may hold the true one, or miss it by 2.5%.
data Guess { strength: u8, offset: u8, percent: u8 }

test "a guess at Vpi never makes me surer, and changes nothing if it cuts nothing off" (
  guess: Guess,
) with scenarios {
  set_time_limit(120s)
  bench = Bench { strength: 0.7 + F64(guess.strength) / 500.0 }
  var rows = ""
  for order in 0..3 {
    for volts in [1.0, 2.0] { rows.add("{volts},{order},{bench.height(volts, order)}\n") }
  }

  min_vpi = pi / bench.strength * (0.92 + F64(guess.offset) / 2550.0)
  percent = guess.percent % 101
  with_tool(() => {
    free = run_on(rows, "--min-vpi 2 --want 0={percent}").stdout
    bounded =
      run_on(rows, "--min-vpi {min_vpi} --max-vpi {min_vpi * 1.06} --want 0={percent}").stdout
    if bounded.contains("A range is cut off") {
      expect not bounded.contains("\nSet ") and not bounded.contains(" met\n")
    } else {
      expect bounded.lines().last() == free.lines().last()
    }

    if bounded.contains("\nSet ") {
      volts = F64(recommended(bounded)[0])
      expect (bench.height(volts, 0) / 10.0).is_near(F64(percent), 1.0)
    }
  })
}

test "a fine tolerance gets the figures that show why a share is missed" with scenarios {
  expected = """
    Fitted 12 peaks (1 under the floor) in 3 spectra, trying Vpi from 0.3000 V to 3000 V.

    One calibration survives:
      #  Vpi (V)       range (V)   rad/V  lowest total  chi-square
      1    3.401  3.384 to 3.419  0.9236         819.6        2.99

    Each spectrum, by calibration 1:
      spectrum  peaks  total height  chi-square
             a      4          1000        0.33
             b      4         819.6        2.36
             c      4          1163        0.29

    For the wanted division of light:
      #   drive  order    wanted  expected                 range  division
      1  0.01 V      0  99.9900%  99.9957%  99.9957% to 99.9958%    missed
    By the fitted Vpi, no setting comes within --tolerance of that. The closest is shown.

    """

  with_tool(() => {
    expect calibrate("-", "--want 0=99.99 --tolerance 0.001", drifting)
      == CommandResult { stdout: expected }
  })
}

fn count_figures(number: Str) -> Int {
  digits = number.cut('e').0.replace(".", "")
  digits.size - digits.bytes.skip(0, "0")
}

test "each percentage has six figures under a tolerance of 0.1, and else three" (
  thousandths: u16,
  pick: u8,
) with scenarios {
  set_time_limit(120s)
  (tolerance, figures) =
    [(0.0, 6), (0.001, 6), (0.09999999999999999, 6), (0.1, 3), (1.0, 3)][pick % 5]
  wanted = "--min-vpi 2 --want 0={F64(thousandths) / 1000.0} --want 9=0"
  with_tool(() => {
    printed = calibrate("carrier", "{wanted} --tolerance {tolerance}").stdout
    numbers = printed.words().filter_map(word => word.strip_suffix("%").map(number => "{number}"))
    expect numbers.size == 16 and numbers[4] == "0"
    expect numbers.all(number => number == "0" or count_figures(number) == figures)
  })
}
