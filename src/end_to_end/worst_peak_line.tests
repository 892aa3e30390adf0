// The peak that a poor fit's warning names.
import server/scenarios { CommandResult }
import ../main { with_tool }
import ./helpers { calibrate, replace_row, run_labeled, run_on, two_spectra }

const good_sweep = """
  volts,order,height
  1,-1,170.8
  1,0,642.8
  1,1,170.9
  1,2,9.9
  2,-1,333.1
  2,0,96.9
  2,1,344.2
  2,2,101.3
  3,-1,177.2
  3,0,30.1
  3,1,174.9
  3,2,231.5

  """

test "a poor fit names its worst peak, with the order's sign" with scenarios {
  input = replace_row(good_sweep, "2,-1,333.1", "2,-1,452.7")
  expected = """
    Fitted 12 peaks (0 under the floor), trying Vpi from 0.3000 V to 3000 V.

    Warning: no calibration fits these peaks within their noise, so don't rely on what follows.
    Check the peaks, --noise, --scatter and --min-vpi.
    Worst peak by calibration 1: order -1 at 2.000 V, measured 452.7, expected 347.3.

    One calibration survives:
      #  Vpi (V)       range (V)   rad/V  total height  chi-square
      1    3.397  3.333 to 3.465  0.9249          1026      144.73

    For the wanted division of light:
      #   drive  order  wanted  expected           range   division
      1  1.22 V      0   50.0%     49.9%  48.4% to 51.4%  uncertain
    Don't set a voltage from so poor a fit.

    """

  with_tool(() => {
    expect calibrate("-", "--want 0=50", input) == CommandResult { exit_code: 1, stdout: expected }
  })
}

test "a reading that's far too tall is named in full" with scenarios {
  input = replace_row(good_sweep, "1,0,642.8", "1,0,12428")
  expected = """
    Fitted 12 peaks (0 under the floor), trying Vpi from 2.000 V to 3000 V.

    Warning: no calibration fits these peaks within their noise, so don't rely on what follows.
    Check the peaks, --noise, --scatter and --min-vpi.
    Worst peak by calibration 1: order 0 at 1.000 V, measured 12428, expected 641.2.

    One calibration survives:
      #  Vpi (V)       range (V)   rad/V  total height  chi-square
      1    3.400  3.150 to 3.741  0.9240          1008     2252.27

    """

  with_tool(() => {
    expect calibrate("-", "--min-vpi 2", input) == CommandResult { exit_code: 1, stdout: expected }
  })
}

test "of two peaks that are equally bad, the earlier row is named" with scenarios {
  first_is_bad = replace_row(good_sweep, "2,-1,333.1", "2,1,440")
  input = replace_row(first_is_bad, "2,1,344.2", "2,-1,440")
  expected = """
    Fitted 12 peaks (0 under the floor), trying Vpi from 0.3000 V to 3000 V.

    Warning: no calibration fits these peaks within their noise, so don't rely on what follows.
    Check the peaks, --noise, --scatter and --min-vpi.
    Worst peak by calibration 1: order 1 at 2.000 V, measured 440.0, expected 353.6.

    One calibration survives:
      #  Vpi (V)       range (V)   rad/V  total height  chi-square
      1    3.395  3.318 to 3.479  0.9254          1044      222.42

    """

  with_tool(() => {
    expect calibrate("-", "", input) == CommandResult { exit_code: 1, stdout: expected }
  })
}

test "a fit that isn't poor names no peak" with scenarios {
  input = replace_row(good_sweep, "2,-1,333.1", "2,-1,360")
  expected = """
    Fitted 12 peaks (0 under the floor), trying Vpi from 0.3000 V to 3000 V.

    One calibration survives:
      #  Vpi (V)       range (V)   rad/V  total height  chi-square
      1    3.399  3.381 to 3.416  0.9244          1011        8.67

    For the wanted division of light:
      #   drive  order  wanted  expected           range  division
      1  1.22 V      0   50.0%     49.9%  49.5% to 50.3%       met
    Set 1.22 V.

    """

  with_tool(() => {
    expect calibrate("-", "--want 0=50", input) == CommandResult { stdout: expected }
  })
}

test "the worst peak may be at 0 V, and is named once however many rivals there are"
    with scenarios {
  input = """
    volts,order,height
    0,0,981.6
    2.2,0,41.2
    0,0,1003
    0,0,1250
    0,0,995.4

    """

  expected = """
    Fitted 5 peaks (0 under the floor), trying Vpi from 2.000 V to 2200 V.

    Warning: no calibration fits these peaks within their noise, so don't rely on what follows.
    Check the peaks, --noise, --scatter and --min-vpi.
    Worst peak by calibration 1: order 0 at 0 V, measured 1250, expected 1038.

    2 calibrations fit comparably well:
      #  Vpi (V)       range (V)   rad/V  total height  chi-square
      1    3.383  3.215 to 3.535  0.9286          1038       87.63
      2    2.438  2.327 to 2.568   1.289          1038       87.63

    To tell them apart, measure order 1 at 4.1 V, add it to the file and run again:
      #  expected height           range
      1  under the floor     up to 8.885
      2            124.1  94.38 to 150.4
    No two of these ranges overlap.

    """

  with_tool(() => {
    expect calibrate("-", "--min-vpi 2", input) == CommandResult { exit_code: 1, stdout: expected }
  })
}

test "the worst peak has its spectrum's label, and is expected from that spectrum's total"
    with scenarios {
  input = """
    volts,order,height,spectrum
    1,-1,170.8,run 1
    0,0,990,dark
    2,-1,272.4,run 2
    1,0,642.8,run 1
    2,0,79.5,run 2
    1,1,170.9,run 1
    2,1,283.9,run 2
    2,-2,55.5,run 2
    2,2,83.1,run 2
    3,-1,206.1,run 3
    3,0,34.9,run 3
    3,1,203.4,run 3
    3,2,268.8,run 3

    """

  expected = """
    Fitted 12 peaks (0 under the floor) in 3 spectra, trying Vpi from 0.3000 V to 3000 V.
    Left out for saying nothing about Vpi: dark.

    Warning: no calibration fits these peaks within their noise, so don't rely on what follows.
    Check the peaks, --noise, --scatter and --min-vpi.
    Worst peak by calibration 1: order -2 at 2.000 V in spectrum run 2, measured 55.50, expected 74.14.

    One calibration survives:
      #  Vpi (V)       range (V)   rad/V  lowest total  chi-square
      1    3.425  3.333 to 3.531  0.9172         749.9      230.44

    Each spectrum, by calibration 1:
      spectrum  peaks  total height  chi-square
         run 1      3          1005        0.02
         run 2      5         749.9      217.40
         run 3      4          1163       13.03

    For the wanted division of light:
      #   drive  order  wanted  expected           range   division
      1  1.23 V      0   50.0%     49.9%  47.8% to 52.2%  uncertain
    Don't set a voltage from so poor a fit.

    """

  with_tool(() => {
    expect calibrate("-", "--want 0=50", input) == CommandResult { exit_code: 1, stdout: expected }
  })
}

test "a label can't break the worst peak's line, or turn it round" with scenarios {
  label = each("a\u{202e}b", "a\u{2028}b")
  with_tool(() => {
    printed = run_labeled("1,0,636,{label}\n1,1,172,{label}\n0,-1,50,{label}\n").stdout
    expect printed.contains(
      ": order -1 at 0 V in spectrum a\u{fffd}b, measured 50.00, expected 0.\n"
    )
  })
}

test "a worst peak that's under the floor is only said to be so" with scenarios {
  input = """
    volts,order,height
    0,0,1000
    1,0,640
    1,1,171
    2,1,343
    2,3,-7

    """

  expected = """
    Fitted 5 peaks (1 under the floor), trying Vpi from 2.000 V to 2000 V.

    Warning: no calibration fits these peaks within their noise, so don't rely on what follows.
    Check the peaks, --noise, --scatter and --min-vpi.
    Worst peak by calibration 1: order 3 at 2.000 V, measured under the floor, expected 9.047.

    One calibration survives:
      #  Vpi (V)       range (V)   rad/V  total height  chi-square
      1    3.545  3.120 to 4.163  0.8863          1003       47.47

    """

  with_tool(() => {
    expect calibrate("-", "--min-vpi 2", input) == CommandResult { exit_code: 1, stdout: expected }
  })
}

test "the number written for a peak under the floor changes nothing, even if it's the worst"
    with scenarios {
  with_tool(() => {
    reports = ["-5", "0", "2.999"].map(height => run_on("{two_spectra}1,-2,{height}\n").stdout)
    expect reports[0] == reports[1] and reports[1] == reports[2]
    expect reports[0].contains(": order -2 at 1.000 V, measured under the floor, expected 9.606.\n")
  })
}
