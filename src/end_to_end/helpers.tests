// What the end-to-end tests share: sample peaks, ways to run the command, and ways to read its
// report back.
import server/scenarios { CommandResult, run_command }
import ../generator { Volts }

// These were made from a modulator whose Vpi is 3.4 V.
pub const sweep: Str = embed "../../examples/sweep.csv"
pub const carrier: Str = embed "../../examples/carrier.csv"
pub const drifting: Str = embed "../../examples/drifting.csv"

pub const seven_peaks =
  "volts,order,height\n1,0,642.8\n1,1,170.9\n1,3,-0.1\n2,0,96.9\n2,-1,333.1\n3,0,30.1\n3,2,231.5\n"

// Exact heights, from which Vpi is 3.365 to 3.435 V.
pub const two_spectra = "1,0,636.3\n1,1,171.7\n2,0,97.4\n2,1,338.6\n"

// The same file with one row in place of another.
pub fn replace_row(file: Str, row: Str, replacement: Str) -> Text {
  expect file.count("\n{row}\n") == 1
  file.replace("\n{row}\n", "\n{replacement}\n")
}

pub fn calibrate(file: Str, options: Str = "", input: Str = "") -> CommandResult {
  run_command("{file} --floor 3 --limit 5 --step 0.01 {options}".trim(), input: input)
}

pub fn run_on(rows: Str, options: Str = "") -> CommandResult {
  calibrate("-", options, "volts,order,height\n{rows}")
}

pub fn run_labeled(rows: Str, options: Str = "") -> CommandResult {
  calibrate("-", options, "volts,order,height,spectrum\n{rows}")
}

// The rows of the table under the line that has `heading`, each as its words.
pub fn rows_under(heading: Str, printed: Str) -> List<List<Text>> {
  lines = printed.lines()
  start = lines.find_where(line => line.contains(heading)) else return []
  table_lines = lines[start + 2..]
  end = table_lines.find_where(line => not line.starts_with("  ")) else table_lines.size
  table_lines[..end].map(line => line.words().map(word => "{word}"))
}

// Every voltage that the report tells me to set or to measure at.
pub fn recommended(printed: Str) -> List<Volts> {
  var texts = rows_under("For the wanted division", printed).map(row => row[1])
  for lead in ["\nSet ", "\nTry ", ") at ", "order 1 at ", "order 2 at "] {
    if printed.cut_text(lead).1 is some(rest) { texts.push(rest.cut(' ').0) }
  }

  texts.map(text => Volts.read(text) else panic("{text} isn't a voltage"))
}
