// The peak, or the pair of peaks, that's proposed to tell rivals apart.
import math { pi }
import server/scenarios { CommandResult, run_command }
import ../bench { Bench }
import ../main { with_tool }
import ./helpers { calibrate, carrier, recommended, rows_under }

test "the proposed measurement settles the calibration" with scenarios {
  row = each("4.34,0,155.0", "1.41,2,34.0")  // The proposal, and one that's nearly as good.
  with_tool(() => {
    result = calibrate("-", "--min-vpi 1.2 --want 0=0", "{carrier}{row}\n")
    expect result.stdout.contains("One calibration survives:")
    expect result.stdout.ends_with("Set 2.6 V.\n")
  })
}

// The first has the default range of Vpi, which starts higher once a higher voltage is in the file.
// The second has a range that can't be searched far above the file's top voltage.
test "the same command finds the true calibration once the proposed peak is added" with scenarios {
  (vpi, rows, options) = each(
    (0.432, "3.08,1,4.5\n3.08,2,24.6\n0.13,1,176.8\n", ""),
    (1.375, "0,0,1000\n1,0,4\n0.05,0,995\n0.2,0,890\n", "--scatter 5 --min-vpi 0.001"),
  )

  command = "- --floor 3 --limit 10 --step 0.01 {options}".trim()
  with_tool(() => {
    first = run_command(command, input: "volts,order,height\n{rows}").stdout
    [volts] = recommended(first) else panic("expected a proposal")
    order = [0, 1, 2].first_where(n => first.contains("order {n}")) else panic("expected an order")
    height = Bench { strength: pi / vpi }.height(F64(volts), order)
    second = run_command(command, input: "volts,order,height\n{rows}{volts},{order},{height}\n")
    expect second.exit_code == 0
    [only] = rows_under("One calibration", second.stdout) else panic("expected one calibration")
    expect only[1].to_float() is some(found) and found.is_near(vpi, 0.002)
  })
}

test "the proposed peak is within the limit, though the file's voltages are above it"
    with scenarios {
  expected = """
    Fitted 2 peaks (0 under the floor), trying Vpi from 1.200 V to 2200 V.

    3 calibrations fit comparably well:
      #  Vpi (V)       range (V)   rad/V  total height  chi-square
      1    3.400  3.367 to 3.433  0.9241         981.6        0.00
      2    2.426  2.401 to 2.450   1.295         981.6        0.00
      3    1.406  1.396 to 1.417   2.234         981.6        0.00

    To tell them apart, measure order 1 at 0.5 V, add it to the file and run again:
      #  expected height           range
      1            49.66  43.10 to 56.55
      2            92.59  83.02 to 102.6
      3            222.3  198.3 to 247.6
    No two of these ranges overlap.

    """

  with_tool(() => {
    expect run_command("- --floor 3 --limit 0.5 --step 0.01 --min-vpi 1.2", input: carrier)
      == CommandResult { stdout: expected }
  })
}

test "a measurement that may not settle it says so" with scenarios {
  with_tool(() => {
    many = calibrate("carrier").stdout
    expect many.contains("under the floor     up to 5.004\nThis separates 43 of the 45 pairs")
    weak = run_command("carrier --floor 3 --limit 0.001 --step 0.001 --min-vpi 1.2").stdout
    expect weak.contains("No single peak was found")
  })
}

test "rivals from one labeled spectrum are told apart by two peaks" with scenarios {
  input = """
    volts,order,height,spectrum
    2.2,0,40.9,a
    2.2,1,326.8,a

    """

  expected = """
    Fitted 2 peaks (0 under the floor) in 1 spectrum, trying Vpi from 1.200 V to 2200 V.

    3 calibrations fit comparably well:
      #  Vpi (V)         range (V)   rad/V  lowest total  chi-square
      1    3.394    3.360 to 3.430  0.9255         991.4        0.00
      2    2.536    2.522 to 2.551   1.239          1737        0.00
      3   1.3371  1.3322 to 1.3420  2.3496          2799        0.00

    Each spectrum, by calibration 1:
      spectrum  peaks  total height  chi-square
             a      2         991.4        0.00

    To tell them apart, measure orders 0 and 1 at 1.84 V, add them as one new spectrum and run again:
      #  order 0 / sum             range
      1         31.98%  29.06% to 35.02%
      2         1.487%      0% to 2.604%
      3         79.85%  76.73% to 82.81%
    No two of these ranges overlap.

    For the wanted division of light:
      #   drive  order  wanted  expected           range  division
      1  1.22 V      0   50.0%     49.8%  49.0% to 50.6%       met
      2  0.91 V      0   50.0%     49.9%  49.5% to 50.4%       met
      3  0.48 V      0   50.0%     49.9%  49.6% to 50.2%       met
    The voltage depends on which calibration is right, so settle that first.

    """

  with_tool(() => {
    expect calibrate("-", "--min-vpi 1.2 --want 0=50", input) == CommandResult { stdout: expected }
  })
}

test "the proposed spectrum settles the calibration, at another power" with scenarios {
  input = """
    volts,order,height,spectrum
    2.2,0,40.9,a
    2.2,1,326.8,a
    1.84,0,111.6,b
    1.84,1,233.5,b

    """

  expected = """
    Fitted 4 peaks (0 under the floor) in 2 spectra, trying Vpi from 1.200 V to 2200 V.

    One calibration survives:
      #  Vpi (V)       range (V)   rad/V  lowest total  chi-square
      1    3.397  3.368 to 3.428  0.9247         703.1        0.22

    Each spectrum, by calibration 1:
      spectrum  peaks  total height  chi-square
             a      2         988.3        0.06
             b      2         703.1        0.16

    For the wanted division of light:
      #   drive  order  wanted  expected           range  division
      1  1.22 V      0   50.0%     49.9%  49.2% to 50.6%       met
    Set 1.22 V.

    """

  with_tool(() => {
    expect calibrate("-", "--min-vpi 1.2 --want 0=50", input) == CommandResult { stdout: expected }
  })
}

test "two peaks that separate nothing still aren't proposed at 0 V" with scenarios {
  expected = """
    Fitted 2 peaks (0 under the floor) in 1 spectrum, trying Vpi from 1.500 V to 2000 V.

    2 calibrations fit comparably well:
      #  Vpi (V)       range (V)   rad/V  lowest total  chi-square
      1    3.397  3.352 to 3.444  0.9249         827.1        0.00
      2    2.198  2.185 to 2.211   1.429          1842        0.00

    Each spectrum, by calibration 1:
      spectrum  peaks  total height  chi-square
             a      2         827.1        0.00

    To tell them apart, measure orders 0 and 1 at 0.05 V, add them as one new spectrum and run again:
      #  order 0 / sum               range
      1        99.638%  99.373% to 100.00%
      2        99.638%  99.372% to 100.00%
    No two peaks were found that are sure to separate any of them. These come closest.

    """

  options = "- --floor 3 --limit 0.05 --step 0.01 --min-vpi 1.5"
  with_tool(() => {
    expect run_command(options, input: "volts,order,height,spectrum\n2,0,80,a\n2,1,280,a\n")
      == CommandResult { stdout: expected }
  })
}

test "a pair isn't proposed where only the rivals' totals differ" with scenarios {
  input = """
    volts,order,height,spectrum
    0,0,981.6,a
    2.2,0,41.2,a
    0.8,0,6.2,b
    0.8,1,0.4,b

    """

  expected = """
    Fitted 4 peaks (1 under the floor) in 2 spectra, trying Vpi from 1.200 V to 2200 V.

    2 calibrations fit comparably well:
      #  Vpi (V)       range (V)   rad/V  lowest total  chi-square
      1    3.400  3.367 to 3.433  0.9241         8.230        0.00
      2    2.426  2.401 to 2.450   1.295         11.05        0.00

    Each spectrum, by calibration 1:
      spectrum  peaks  total height  chi-square
             a      2         981.6        0.00
             b      2         8.230        0.00

    To tell them apart, measure orders 0 and 1 at 1.03 V, add them as one new spectrum and run again:
      #  order 0 / sum             range
      1         62.89%  37.66% to 100.0%
      2         50.00%      0% to 100.0%
    No two peaks were found that are sure to separate any of them. These come closest.

    """

  with_tool(() => {
    expect calibrate("-", "--min-vpi 1.2", input) == CommandResult { stdout: expected }
    settled = calibrate("-", "--min-vpi 1.2", "{input}1.03,0,617.9,c\n1.03,1,179.7,c\n").stdout
    expect rows_under("One calibration", settled).map(row => row[1]) == ["3.400"]
  })
}
