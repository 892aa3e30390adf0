// Peaks under the noise floor, and the level stretches of Vpi that they leave.
import server/scenarios { CommandResult, run_command }
import ../main { with_tool }
import ./helpers { run_on }

test "the number written for a peak under the floor changes nothing" with scenarios {
  with_tool(() => {
    reports =
      ["-5", "0", "2.999", "3"].map(height => { run_on("0,0,1000\n2.6,0,{height}\n").stdout })

    expect reports[0] == reports[1] and reports[1] == reports[2] and reports[2] != reports[3]
  })
}

// The carrier is under the floor on both sides of its null, so a stretch of Vpi fits exactly.
const null_found = "0,0,1000\n2.6,0,0\n"

test "the voltage at which the carrier vanished is the one to set for its null" with scenarios {
  with_tool(() => {
    printed = run_on(null_found, "--min-vpi 2 --want 0=0").stdout
    expect printed.contains("  1    3.393  3.191 to 3.615  0.9258          1000        0.00\n")
    expect printed.ends_with("\nSet 2.6 V.\n")
  })
}

test "a division is worked out from the middle of a level stretch" with scenarios {
  expected = """
    Fitted 2 peaks (1 under the floor), trying Vpi from 2.000 V to 2600 V.

    One calibration survives:
      #  Vpi (V)       range (V)   rad/V  total height  chi-square
      1    3.393  3.191 to 3.615  0.9258          1000        0.00

    For the wanted division of light:
      #   drive  order  wanted  expected           range   division
      1  1.55 V      0   30.0%     30.0%  24.7% to 35.4%  uncertain
      1  1.55 V      1   30.0%     30.0%  28.3% to 31.5%  uncertain
    Try 1.55 V, and measure there: the calibration's range could miss --tolerance.

    """

  with_tool(() => {
    expect run_on(null_found, "--min-vpi 2 --want 0=30 --want 1=30")
      == CommandResult { stdout: expected }
  })
}

test "a null between the generator's steps gets the nearest one" with scenarios {
  expected = """
    Fitted 2 peaks (1 under the floor), trying Vpi from 2.000 V to 2620 V.

    One calibration survives:
      #  Vpi (V)       range (V)   rad/V  total height  chi-square
      1    3.419  3.216 to 3.643  0.9188          1000        0.00

    For the wanted division of light:
      #  drive  order  wanted  expected         range  division
      1  2.6 V      0      0%  0.00698%  0% to 0.759%       met
    Set 2.6 V.

    """

  options = "- --floor 3 --limit 5 --step 0.05 --min-vpi 2 --want 0=0"
  with_tool(() => {
    expect run_command(options, input: "volts,order,height\n0,0,1000\n2.62,0,0\n")
      == CommandResult { stdout: expected }
  })
}

test "the total height is that of the level stretch's middle" with scenarios {
  expected = """
    Fitted 2 peaks (1 under the floor), trying Vpi from 2.000 V to 2600 V.

    One calibration survives:
      #  Vpi (V)       range (V)   rad/V  total height  chi-square
      1    3.400  3.205 to 3.628  0.9241         999.9        0.00

    For the wanted division of light:
      #   drive  order  wanted  expected           range   division
      1  1.22 V      0   50.0%     49.9%  45.3% to 54.7%  uncertain
    Try 1.22 V, and measure there: the calibration's range could miss --tolerance.

    """

  with_tool(() => {
    expect run_on("2.6,0,0\n2.6,1,270\n", "--min-vpi 2 --want 0=50")
      == CommandResult { stdout: expected }
  })
}

test "each rival and its forecast come from the middle of its own stretch" with scenarios {
  expected = """
    Fitted 2 peaks (1 under the floor), trying Vpi from 1.200 V to 2600 V.

    2 calibrations fit comparably well:
      #  Vpi (V)       range (V)   rad/V  total height  chi-square
      1    3.393  3.191 to 3.615  0.9258          1000        0.00
      2    1.479  1.419 to 1.543   2.124          1000        0.00

    To tell them apart, measure order 1 at 1.81 V, add it to the file and run again:
      #  expected height           range
      1            332.0  289.8 to 372.7
      2  under the floor     up to 7.047
    No two of these ranges overlap.

    For the wanted division of light:
      #   drive  order  wanted  expected           range   division
      1  1.22 V      0   50.0%     49.8%  45.0% to 54.5%  uncertain
      2  0.53 V      0   50.0%     50.0%  46.8% to 53.2%  uncertain
    The voltage depends on which calibration is right, so settle that first.

    """

  with_tool(() => {
    expect run_on(null_found, "--min-vpi 1.2 --want 0=50") == CommandResult { stdout: expected }
  })
}

test "only the part of a level stretch that was searched counts" with scenarios {
  expected = """
    Fitted 2 peaks (1 under the floor), trying Vpi from 3.400 V to 2600 V.

    One calibration survives:
      #  Vpi (V)       range (V)   rad/V  total height  chi-square
      1    3.473  3.400 to 3.615  0.9046          1000        0.00
    A range is cut off at the lowest Vpi that was tried. To look further, lower --min-vpi.

    For the wanted division of light:
      #   drive  order  wanted  expected           range   division
      1  1.25 V      0   50.0%     49.7%  48.1% to 52.7%  uncertain
    Try 1.25 V, and measure there: the calibration's range could miss --tolerance.

    """

  with_tool(() => {
    expect run_on(null_found, "--min-vpi 3.4 --want 0=50") == CommandResult { stdout: expected }
  })
}
