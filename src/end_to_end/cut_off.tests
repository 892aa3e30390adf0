// Ranges that stop at an end of the search.
import math { pi }
import server/scenarios { CommandResult }
import ../bench { Bench }
import ../main { with_tool }
import ./helpers { calibrate, recommended, rows_under, run_on, two_spectra }

test "a range that reaches the end of the search is flagged" with scenarios {
  with_tool(() => {
    expect calibrate("sweep", "--min-vpi 3.4").stdout.contains("lower --min-vpi")
    expect calibrate("sweep", "--max-vpi 3.41").stdout.contains("raise --max-vpi")
  })
}

test "a range that --max-vpi cuts off leaves the division uncertain" with scenarios {
  expected = """
    Fitted 4 peaks (0 under the floor), trying Vpi from 3.000 V to 3.360 V.

    One calibration survives:
      #  Vpi (V)       range (V)   rad/V  total height  chi-square
      1    3.360  3.307 to 3.360  0.9350          1015       12.01
    A range is cut off at the highest Vpi that was tried. To look further, raise --max-vpi.

    For the wanted division of light:
      #  drive  order  wanted  expected           range   division
      1  1.2 V      0   50.0%     50.3%  49.1% to 50.3%  uncertain
    Try 1.2 V, and measure there: the calibration's range could miss --tolerance.

    """

  with_tool(() => {
    expect run_on(two_spectra, "--min-vpi 3 --max-vpi 3.36 --want 0=50")
      == CommandResult { stdout: expected }
  })
}

test "a range that --min-vpi cuts off leaves the division uncertain" with scenarios {
  expected = """
    Fitted 4 peaks (0 under the floor), trying Vpi from 3.430 V to 2000 V.

    One calibration survives:
      #  Vpi (V)       range (V)   rad/V  total height  chi-square
      1    3.430  3.430 to 3.471  0.9159         987.5        6.47
    A range is cut off at the lowest Vpi that was tried. To look further, lower --min-vpi.

    For the wanted division of light:
      #   drive  order  wanted  expected           range   division
      1  1.57 V      0   30.0%     29.8%  29.8% to 30.9%  uncertain
      1  1.57 V      1   30.0%     30.1%  29.8% to 30.1%  uncertain
    Try 1.57 V, and measure there: the calibration's range could miss --tolerance.

    """

  with_tool(() => {
    expect run_on(two_spectra, "--min-vpi 3.43 --want 0=30 --want 1=30")
      == CommandResult { stdout: expected }
  })
}

test "bounds that cut nothing off leave the division met" with scenarios {
  expected = """
    Fitted 4 peaks (0 under the floor), trying Vpi from 3.000 V to 4.000 V.

    One calibration survives:
      #  Vpi (V)       range (V)   rad/V  total height  chi-square
      1    3.400  3.365 to 3.435  0.9240          1000        0.00

    For the wanted division of light:
      #   drive  order  wanted  expected           range  division
      1  1.22 V      0   50.0%     49.9%  49.2% to 50.7%       met
    Set 1.22 V.

    """

  with_tool(() => {
    expect run_on(two_spectra, "--min-vpi 3 --max-vpi 4 --want 0=50")
      == CommandResult { stdout: expected }
  })
}

test "a range that the default search cuts off leaves the division uncertain" with scenarios {
  with_tool(() => {
    printed = run_on("0,0,1000\n1,0,1000\n", "--want 0=100").stdout
    expect printed.contains("raise --max-vpi") and printed.contains("uncertain\nTry 0 V")
  })
}

test "a cut-off range leaves the division uncertain, though all of the range gives it"
    with scenarios {
  expected = """
    Fitted 2 peaks (0 under the floor), trying Vpi from 2.000 V to 1000 V.

    One calibration survives:
      #  Vpi (V)      range (V)     rad/V  total height  chi-square
      1     1000  7.656 to 1000  0.003142          1000        0.00
    A range spans over a factor of 2, so its Vpi means little. Measure more orders or voltages.
    A range is cut off at the highest Vpi that was tried. To look further, raise --max-vpi.

    For the wanted division of light:
      #  drive  order  wanted  expected         range   division
      1    0 V      0    100%      100%  100% to 100%  uncertain
    Try 0 V, and measure there: the calibration's range could miss --tolerance.

    """

  with_tool(() => {
    expect run_on("0,0,1000\n1,0,1000\n", "--min-vpi 2 --want 0=100")
      == CommandResult { stdout: expected }
  })
}

test "only the rival whose range is cut off has its division called uncertain" with scenarios {
  with_tool(() => {
    printed = calibrate("carrier", "--min-vpi 1.4 --want 0=0").stdout
    expect rows_under("For the wanted division", printed).map(row => row[row.size - 1])
      == ["met", "met", "uncertain"]
  })
}

// A data sheet's bounds on Vpi, which are 6% apart. They may hold the true one, or miss it by 2.5%.
data Guess { strength: u8, offset: u8, percent: u8 }

test "a guess at Vpi never makes me surer, and changes nothing if it cuts nothing off" (
  guess: Guess,
) with scenarios {
  set_time_limit(120s)
  bench = Bench { strength: 0.7 + F64(guess.strength) / 500.0 }
  var rows = ""
  for order in 0..3 {
    for volts in [1.0, 2.0] { rows.add("{volts},{order},{bench.height(volts, order)}\n") }
  }

  min_vpi = pi / bench.strength * (0.92 + F64(guess.offset) / 2550.0)
  percent = guess.percent % 101
  with_tool(() => {
    free = run_on(rows, "--min-vpi 2 --want 0={percent}").stdout
    bounded =
      run_on(rows, "--min-vpi {min_vpi} --max-vpi {min_vpi * 1.06} --want 0={percent}").stdout
    if bounded.contains("A range is cut off") {
      expect not bounded.contains("\nSet ") and not bounded.contains(" met\n")
    } else {
      expect bounded.lines().last() == free.lines().last()
    }

    if bounded.contains("\nSet ") {
      volts = F64(recommended(bounded)[0])
      expect (bench.height(volts, 0) / 10.0).is_near(F64(percent), 1.0)
    }
  })
}
