// When a fit is called poor.
import server/scenarios { CommandResult }
import ../main { with_tool }
import ./helpers { calibrate, drifting, replace_row, run_on, sweep }

// Every calibration predicts these two heights alike, and they're 12 apart. So the chi-square is
// 12² over the sum of their variances.
test "--noise and --scatter set each height's deviation" with scenarios {
  (options, chi_square) = each(
    ("--scatter 0", "72.00"),  // A third of the floor is 1.
    ("--scatter 0 --noise 2", "18.00"),
    ("--scatter 0 --noise 6", "2.00"),
    ("--noise 1", "14.36"),             // 12² / (1 + 1.88² + 1 + 2.12²)
    ("--noise 3 --scatter 4", "2.87"),  // 12² / (9 + 3.76² + 9 + 4.24²)
  )

  with_tool(() => {
    printed = run_on("1,1,94\n1,-1,106\n", "--min-vpi 2 {options}").stdout
    expect printed.contains(" {chi_square}\n")
  })
}

test "peaks that no modulator would give are flagged" with scenarios {
  with_tool(() => {
    result = run_on("0,0,100\n0,1,100\n1,0,500\n1,1,20\n1,-1,300\n")
    expect result.exit_code == 1 and result.stdout.contains("Warning: no calibration fits")
  })
}

test "listing peaks that weren't seen doesn't hide a poor fit" with scenarios {
  unseen = List.filled_by(300, i => "2.0,{8 + i},0\n").join("")
  with_tool(() => {
    result = calibrate("-", "--want 0=0 --scatter 0.3", "{sweep}{unseen}")
    expect result.exit_code == 1 and result.stdout.contains("Warning: no calibration fits")
    expect result.stdout.ends_with("so poor a fit.\n")
  })
}

test "a poor fit shows which spectrum to retake" with scenarios {
  input = replace_row(drifting, "2,1,283.9,b", "2,1,400,b")
  expected = """
    Fitted 12 peaks (1 under the floor) in 3 spectra, trying Vpi from 0.3000 V to 3000 V.

    Warning: no calibration fits these peaks within their noise, so don't rely on what follows.
    Check the peaks, --noise, --scatter and --min-vpi.
    Worst peak by calibration 1: order 1 at 2.000 V in spectrum b, measured 400.0, expected 303.0.

    One calibration survives:
      #  Vpi (V)       range (V)   rad/V  lowest total  chi-square
      1    3.390  3.305 to 3.487  0.9266         895.0      189.76

    Each spectrum, by calibration 1:
      spectrum  peaks  total height  chi-square
             a      4         998.1        0.81
             b      4         895.0      185.72
             c      4          1163        3.24

    For the wanted division of light:
      #   drive  order  wanted  expected           range   division
      1  1.22 V      0   50.0%     49.7%  47.7% to 51.8%  uncertain
    Don't set a voltage from so poor a fit.

    """

  with_tool(() => {
    expect calibrate("-", "--want 0=50", input) == CommandResult { exit_code: 1, stdout: expected }
  })
}
