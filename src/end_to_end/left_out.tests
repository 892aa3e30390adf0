// Labeled spectra that are left out for saying nothing about Vpi.
import server/scenarios { CommandResult, run_command }
import ../main { with_tool }
import ./helpers { calibrate, run_labeled }

// The same report, with a second line that names these labels.
fn with_left_out_line(report: Str, labels: [Text]) -> Text {
  (first, some(rest)) = report.cut('\n') else panic("expected a report")
  "{first}\nLeft out for saying nothing about Vpi: {labels.join(", ")}.\n{rest}"
}

test "spectra that say nothing are named, and all are listed in order of first appearance"
    with scenarios {
  input = """
    spectrum,volts,order,height
    off,0,0,1000
    off,0,1,0
    run 2,2,0,65.4
    Run 2,1.3,0,454.1
    dark,9,0,2.9
    dark,9,1,-1
    Run 2,1.3,1,240.0
     run 2 ,2,1,241.1
    mirror,4,1,80
    mirror,4,-1,20
    run 2,2,2,71.5
    Run 2,1.3,2,23.5
    lone,7,0,500

    """

  expected = """
    Fitted 6 peaks (0 under the floor) in 2 spectra, trying Vpi from 0.2000 V to 2000 V.
    Left out for saying nothing about Vpi: off, dark, mirror, lone.

    One calibration survives:
      #  Vpi (V)       range (V)   rad/V  lowest total  chi-square
      1    3.392  3.342 to 3.444  0.9262         701.1        7.67

    Each spectrum, by calibration 1:
      spectrum  peaks  total height  chi-square
         run 2      3         701.1        1.75
         Run 2      3         980.4        5.92

    For the wanted division of light:
      #   drive  order  wanted  expected           range   division
      1  1.55 V      0   30.0%     30.0%  28.7% to 31.3%  uncertain
      1  1.55 V      1   30.0%     30.0%  29.6% to 30.4%  uncertain
    Try 1.55 V, and measure there: the calibration's range could miss --tolerance.

    """

  with_tool(() => {
    expect calibrate("-", "--want 0=30 --want 1=30", input) == CommandResult { stdout: expected }
  })
}

test "spectra from a laser that has dropped out don't outvote the bright ones" with scenarios {
  input = """
    volts,order,height,spectrum
    5.0,-1,67.9,s0
    5.0,0,85.2,s0
    5.0,1,66.6,s0
    4.99,-1,67.3,s1
    4.99,0,85.8,s1
    4.99,1,68.6,s1
    4.98,-1,67.0,s2
    4.98,0,85.2,s2
    4.98,1,67.6,s2
    4.97,-1,64.8,s3
    4.97,0,88.4,s3
    4.97,1,65.0,s3
    4.96,-1,64.6,s4
    4.96,0,91.2,s4
    4.96,1,63.6,s4
    2.71,-1,0.4,s229
    2.71,0,3.2,s229
    2.71,1,0.2,s229
    2.2,-1,-0.0,s280
    2.2,0,3.0,s280
    2.2,1,-0.5,s280
    1.33,-1,3.1,s367
    1.33,0,0.1,s367
    1.33,1,-0.4,s367
    0.9,-1,3.6,s410
    0.9,0,0.3,s410
    0.9,1,-1.0,s410

    """

  expected = """
    Fitted 15 peaks (0 under the floor) in 5 spectra, trying Vpi from 1.500 V to 5000 V.
    Left out for saying nothing about Vpi: s229, s280, s367, s410.

    2 calibrations fit comparably well:
      #  Vpi (V)         range (V)    rad/V  lowest total  chi-square
      1   3.3983  3.3903 to 3.4063  0.92446         991.3        3.82
      2    11.78    11.71 to 11.85   0.2667         235.8       10.53

    Each spectrum, by calibration 1:
      spectrum  peaks  total height  chi-square
            s0      3         991.3        1.35
            s1      3          1005        0.35
            s2      3          1001        1.73
            s3      3         997.1        0.01
            s4      3          1006        0.38

    To tell them apart, measure orders 0 and 1 at 2.38 V, add them as one new spectrum and run again:
      #  order 0 / sum             range
      1         3.954%      0% to 6.769%
      2         89.93%  88.48% to 91.31%
    No two of these ranges overlap.

    For the wanted division of light:
      #   drive  order  wanted  expected           range  division
      1  1.22 V      0   50.0%     49.9%  49.7% to 50.1%       met
      2  4.22 V      0   50.0%     50.1%  49.6% to 50.5%       met
    The voltage depends on which calibration is right, so settle that first.

    """

  with_tool(() => {
    expect calibrate("-", "--want 0=50 --min-vpi 1.5", input) == CommandResult { stdout: expected }
  })
}

test "--noise sets how tall a spectrum has to be, and just that height keeps it" with scenarios {
  input = """
    volts,order,height,spectrum
    1,0,642.8,a
    1,1,170.9,a
    0.5,0,8.9,dim
    0.5,1,0.3,dim
    2,0,79.5,b
    2,1,283.9,b
    0.6,0,9,edge
    0.6,1,1.1,edge
    9,0,4.2,dark
    9,1,3.3,dark

    """

  expected = """
    Fitted 6 peaks (1 under the floor) in 3 spectra, trying Vpi from 2.000 V to 2000 V.
    Left out for saying nothing about Vpi: dim, dark.

    One calibration survives:
      #  Vpi (V)       range (V)   rad/V  lowest total  chi-square
      1    3.393  3.342 to 3.445  0.9260         10.53        0.54

    Each spectrum, by calibration 1:
      spectrum  peaks  total height  chi-square
             a      2          1003        0.45
             b      2         835.6        0.09
          edge      2         10.53        0.00

    For the wanted division of light:
      #   drive  order  wanted  expected           range   division
      1  1.22 V      0   50.0%     49.8%  48.6% to 50.9%  uncertain
    Try 1.22 V, and measure there: the calibration's range could miss --tolerance.

    """

  with_tool(() => {
    expect calibrate("-", "--noise 2 --min-vpi 2 --want 0=50", input)
      == CommandResult { stdout: expected }
  })
}

// Two rows that say nothing, and where each goes in the file.
type Blunder = dark | undriven | one_peak
data Useless { blunder: Blunder, volts: u8, order: u8, places: [u8; 2] }

fn Useless.rows(self, label: Str) -> List<Text> {
  match @blunder {
    :dark => ["{@volts},{@order},2.9,{label}", "1,0,-1,{label}"]
    :undriven => ["0,0,10,{label}", "0,{@order},700,{label}"]
    :one_peak => ["{@volts},{@order},80,{label}", "{@volts},-{@order},0,{label}"]
  }
}

test "spectra that are left out are named, and change nothing else" (
  extras: [Useless; 3],
  has_rivals: Bool,
) with scenarios {
  set_time_limit(120s)
  var rows: List<Text> = ["2.2,0,40.9,a", "2.2,1,326.8,a"]
  if not has_rivals { rows += ["1.84,0,111.6,b", "1.84,1,233.5,b", "1.84,5,0,b"] }
  before = rows.join("\n")
  for i, extra in extras {
    for j, row in extra.rows("x{i}") { rows.insert(Int(extra.places[j]) % (rows.size + 1), row) }
  }

  labels = Set.of(rows.filter(row => row.contains("x")).map(row => "{row.last_bytes(2)}")).keys()
  with_tool(() => {
    stdout = with_left_out_line(run_labeled(before, "--want 0=50").stdout, labels)
    expect run_labeled(rows.join("\n"), "--want 0=50") == CommandResult { stdout }
  })
}

// The floor, the noise and the heights are whole numbers of one unit, from 1e-25 to 1e20. So their
// sums are exact here, though not as floats.
data Dropout { unit: u8, floor: u8, noise: u8?, rows: List<DarkRow> }
data DarkRow { volts: u8, order: i8, shortfall: u8, spectrum: u8 }

test "a spectrum only counts once a height reaches the floor plus three times the noise" (
  dropout: Dropout,
) with scenarios {
  set_time_limit(120s)
  (unit, floor) = ("e{Int(dropout.unit) % 46 - 25}", Int(dropout.floor) + 1)
  var options = "- --floor {floor}{unit} --limit 5 --step 0.05 --min-vpi 1.2 --want 0=50"
  var needed = 2 * floor
  if dropout.noise.map(drawn => Int(drawn) + 1) is some(noise) {
    options += " --noise {noise}{unit}"
    needed = floor + 3 * noise
  }

  bright = "volts,order,height,spectrum\n2.2,0,4090{unit},a\n2.2,1,32680{unit},a\n"
  var dark = "1,1,{needed - 1}.999999{unit},x0\n", labels: List<Text> = ["x0"]
  for row in dropout.rows {
    label = "x{row.spectrum % 3}"
    dark += "{row.volts % 10},{row.order % 4},{needed - 1 - row.shortfall}{unit},{label}\n"
    labels.push_unique(label)
  }

  with_tool(() => {
    stdout = with_left_out_line(run_command(options, input: bright).stdout, labels)
    expect run_command(options, input: "{bright}{dark}") == CommandResult { stdout }
    expect run_command(options, input: "{bright}{dark}1,0,{needed}{unit},x0\n").stdout
      .contains(" in 2 spectra,")
  })
}
