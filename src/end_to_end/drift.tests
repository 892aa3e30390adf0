// Labeled spectra, which each get a total height of their own.
import server/scenarios { CommandResult, run_command }
import ../main { with_tool }
import ./helpers { calibrate, drifting, run_labeled }

test "a sweep whose power drifts gets a total for each spectrum, and a voltage to set"
    with scenarios {
  expected = """
    Fitted 12 peaks (1 under the floor) in 3 spectra, trying Vpi from 0.3000 V to 3000 V.

    One calibration survives:
      #  Vpi (V)       range (V)   rad/V  lowest total  chi-square
      1    3.401  3.384 to 3.419  0.9236         819.6        2.99

    Each spectrum, by calibration 1:
      spectrum  peaks  total height  chi-square
             a      4          1000        0.33
             b      4         819.6        2.36
             c      4          1163        0.29

    For the wanted division of light:
      #   drive  order  wanted  expected           range  division
      1  1.22 V      0   50.0%     50.0%  49.6% to 50.4%       met
    Set 1.22 V.

    """

  with_tool(() => {
    expect calibrate("-", "--want 0=50", drifting) == CommandResult { stdout: expected }
  })
}

test "the carrier's null is found from two readings under one label" with scenarios {
  input = """
    volts,order,height,spectrum
    0,0,1000,1
    2.6,0,0,1
    2.65,0,0,2
    2.65,1,160,2

    """

  expected = """
    Fitted 4 peaks (2 under the floor) in 2 spectra, trying Vpi from 2.000 V to 2650 V.

    One calibration survives:
      #  Vpi (V)       range (V)   rad/V  lowest total  chi-square
      1    3.410  3.221 to 3.615  0.9213         612.7        0.00

    Each spectrum, by calibration 1:
      spectrum  peaks  total height  chi-square
             1      2          1000        0.00
             2      2         612.7        0.00

    For the wanted division of light:
      #   drive  order  wanted  expected           range   division
      1  1.22 V      0   50.0%     50.2%  45.7% to 54.5%  uncertain
    Try 1.22 V, and measure there: the calibration's range could miss --tolerance.

    """

  with_tool(() => {
    expect calibrate("-", "--min-vpi 2 --want 0=50", input) == CommandResult { stdout: expected }
  })
}

test "a label can't break a line of the report, or turn it round" with scenarios {
  with_tool(() => {
    printed = run_labeled("1,0,636,a\u{202e}b\n1,1,172,a\u{202e}b\n1,0,5,c\u{2028}d\n").stdout
    expect printed.contains(" a\u{fffd}b ") and printed.contains(": c\u{fffd}d.\n")
  })
}

test "--help mentions the spectrum column" with scenarios {
  with_tool(() => { expect run_command("--help").stdout.contains("spectrum") })
}
