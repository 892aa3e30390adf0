// The voltage for a wanted division of the light, and when I'm told to set it.
import server/scenarios { CommandResult, run_command }
import ../main { with_tool }
import ./helpers { calibrate, drifting, run_on, seven_peaks }

test "the voltage for a wanted division is printed with the shares that it gives" with scenarios {
  expected = """
    For the wanted division of light:
      #   drive  order  wanted  expected           range  division
      1  1.56 V      0   30.0%     29.8%  29.4% to 30.2%       met
      1  1.56 V      1   30.0%     30.1%  30.0% to 30.2%       met
    Set 1.56 V.

    """

  with_tool(() => {
    expect calibrate("sweep", "--want 0=30 --want -1=30").stdout.ends_with(expected)
  })
}

test "a file with CRLF, reordered columns and a note gets its voltage too" with scenarios {
  file = """
    height,note,order,volts
    642.8,warm,0,1
    170.9,warm,1,1
    -0.1,warm,3,1
    96.9,warm,0,2
    333.1,warm,-1,2
    30.1,warm,0,3
    231.5,warm,2,3

    """

  expected = """
    Fitted 7 peaks (1 under the floor), trying Vpi from 0.3000 V to 3000 V.

    One calibration survives:
      #  Vpi (V)       range (V)   rad/V  total height  chi-square
      1    3.399  3.377 to 3.420  0.9243          1001        2.19

    For the wanted division of light:
      #   drive  order  wanted  expected           range  division
      1  1.55 V      0   30.0%     30.1%  29.6% to 30.7%       met
      1  1.55 V      1   30.0%     30.0%  29.8% to 30.2%       met
    Set 1.55 V.

    """

  with_tool(() => {
    scenarios.write_file("bench/peaks.csv", file.replace("\n", "\r\n"))
    expect calibrate("bench/peaks.csv", "--want 0=30 --want -1=30")
      == CommandResult { stdout: expected }
  })
}

test "a division that needs more than the limit is missed, at the last whole step" with scenarios {
  expected = """
    Fitted 7 peaks (1 under the floor), trying Vpi from 0.3000 V to 3000 V.

    One calibration survives:
      #  Vpi (V)       range (V)   rad/V  total height  chi-square
      1    3.399  3.377 to 3.420  0.9243          1001        2.19

    For the wanted division of light:
      #  drive  order  wanted  expected           range  division
      1  1.8 V      0      0%     17.5%  17.0% to 18.1%    missed
    By the fitted Vpi, no setting comes within --tolerance of that. The closest is shown.

    """

  with_tool(() => {
    expect run_command("- --floor 3 --limit 2 --step 0.3 --want 0=0", input: seven_peaks)
      == CommandResult { stdout: expected }
  })
}

test "a voltage is printed in full, and stops at the last step within the limit" with scenarios {
  with_tool(() => {
    result = run_command("sweep --floor 3 --limit 2 --step 0.123456789 --want 0=0")
    expect result.stdout.contains("  1  1.975308624 V  ")
    expect run_command("sweep --floor 3 --limit 2 --step 3").exit_code == 2
    expect run_command("sweep --floor 3 --limit 2 --step 0").exit_code == 2
  })
}

// A first sideband never has over 33.86% of the light.
test "a share may be off by one point, unless --tolerance says otherwise" with scenarios {
  with_tool(() => {
    expect calibrate("sweep", "--want 1=34.8").stdout.ends_with("\nSet 2 V.\n")
    expect calibrate("sweep", "--want 1=34.9").stdout.ends_with("The closest is shown.\n")
    expect calibrate("sweep", "--want 1=34.9 --tolerance 1.1").stdout.ends_with("\nSet 2 V.\n")
  })
}

// The carrier passes -48 dB on both sides of its null, and only the higher side has a step near it.
test "a faint share isn't called out of reach when a step beside the null gives it" with scenarios {
  options = "--floor 3 --limit {each(5, 10)} --step 0.005 --want 0=0.0015 --tolerance 0.0003"
  with_tool(() => {
    expect run_command("sweep {options}").stdout.contains("\nTry 2.615 V")
  })
}

test "no voltage is given as settled unless it is" with scenarios {
  with_tool(() => {
    expect calibrate("sweep", "--want 1=50").stdout
      .contains("missed\nBy the fitted Vpi, no setting")
    expect calibrate("sweep", "--want 0=30 --tolerance 0.3").stdout
      .contains("uncertain\nTry 1.56 V")
    expect calibrate("carrier", "--want 0=0").stdout.contains("depends on which calibration")
    expect calibrate("sweep", "--want 0=0 --scatter 0").stdout.ends_with("so poor a fit.\n")
  })
}

test "a voltage that suits two rivals is only settled if it suits both of their ranges"
    with scenarios {
  twins = "volts,order,height\n0,0,1000\n2,0,10\n"
  options = "- --floor 3 --limit 2.02 --step 2.02 --min-vpi 2 --want 0=1"
  expected = """
      #   drive  order  wanted  expected            range   division
      1  2.02 V      0   1.00%    0.770%  0.502% to 1.05%        met
      2  2.02 V      0   1.00%     1.26%  0.909% to 1.61%  uncertain
    Try 2.02 V, and measure there: the calibration's range could miss --tolerance.

    """

  with_tool(() => {
    expect run_command("{options} --tolerance 0.55", input: twins).stdout.ends_with(expected)
    expect run_command("{options} --tolerance 0.7", input: twins).stdout
      .ends_with("\nSet 2.02 V.\n")
    expect run_command("{options} --tolerance 0.245", input: twins).stdout
      .ends_with("settle that first.\n")
  })
}

test "a tiny share is printed with an exponent" with scenarios {
  rough = "1,0,690\n1,1,160\n2,0,104\n2,1,318\n3,0,28\n3,2,245\n"
  expected = """
    Fitted 6 peaks (0 under the floor), trying Vpi from 0.3000 V to 3000 V.

    One calibration survives:
      #  Vpi (V)       range (V)   rad/V  total height  chi-square
      1    3.424  3.371 to 3.479  0.9175          1008        5.62

    For the wanted division of light:
      #   drive  order  wanted  expected          range  division
      1  2.62 V      0      0%  2.05e-5%  0% to 0.0423%       met
    Set 2.62 V.

    """

  with_tool(() => {
    expect run_on(rough, "--scatter 6 --want 0=0") == CommandResult { stdout: expected }
  })
}

test "a fine tolerance gets the figures that show why a share is missed" with scenarios {
  expected = """
    Fitted 12 peaks (1 under the floor) in 3 spectra, trying Vpi from 0.3000 V to 3000 V.

    One calibration survives:
      #  Vpi (V)       range (V)   rad/V  lowest total  chi-square
      1    3.401  3.384 to 3.419  0.9236         819.6        2.99

    Each spectrum, by calibration 1:
      spectrum  peaks  total height  chi-square
             a      4          1000        0.33
             b      4         819.6        2.36
             c      4          1163        0.29

    For the wanted division of light:
      #   drive  order    wanted  expected                 range  division
      1  0.01 V      0  99.9900%  99.9957%  99.9957% to 99.9958%    missed
    By the fitted Vpi, no setting comes within --tolerance of that. The closest is shown.

    """

  with_tool(() => {
    expect calibrate("-", "--want 0=99.99 --tolerance 0.001", drifting)
      == CommandResult { stdout: expected }
  })
}

fn count_figures(number: Str) -> Int {
  digits = number.cut('e').0.replace(".", "")
  digits.size - digits.bytes.skip(0, "0")
}

test "each percentage has six figures under a tolerance of 0.1, and else three" (
  thousandths: u16,
  pick: u8,
) with scenarios {
  set_time_limit(120s)
  (tolerance, figures) =
    [(0.0, 6), (0.001, 6), (0.09999999999999999, 6), (0.1, 3), (1.0, 3)][pick % 5]
  wanted = "--min-vpi 2 --want 0={F64(thousandths) / 1000.0} --want 9=0"
  with_tool(() => {
    printed = calibrate("carrier", "{wanted} --tolerance {tolerance}").stdout
    numbers = printed.words().filter_map(word => word.strip_suffix("%").map(number => "{number}"))
    expect numbers.size == 16 and numbers[4] == "0"
    expect numbers.all(number => number == "0" or count_figures(number) == figures)
  })
}
