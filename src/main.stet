// The command: reads the options and the peaks, and prints the report.
import cli
import io
import system
import ./analysis { Request }
import ./drive { Division, Target }
import ./generator { Generator, PositiveVolts }
import ./noise { Magnitude, Noise }
import ./peaks { SignedOrder }
import ./peaks_file
import ./report

type Percent = F64 where 0.0 <= it <= 100.0, "has to be a percentage from 0 to 100"

// Infers a phase modulator's strength from the heights of its spectral peaks.
data Options {
  // CSV with the columns volts, order, height and optionally spectrum (a label for rows measured at
  // one power), or - for standard input
  file: cli.FileOrDash,
  floor: Magnitude,  // the noise floor: a lower peak is only an upper limit
  limit: PositiveVolts,  // the most that the equipment can take
  step: PositiveVolts,  // the generator's step
  want: List<(SignedOrder, Percent)>,  // the share of all the light that's wanted in one peak
  tolerance: Percent = 1.0,  // how many percentage points a share may be off
  noise: Magnitude?,  // any height's standard deviation (default: a third of the floor)
  scatter: Percent = 2.0,  // a further standard deviation, in percent of the height
  min_vpi: Magnitude?,  // the lowest Vpi to try (default: a tenth of the file's top voltage)
  max_vpi: Magnitude?,  // the highest Vpi to try (default: 1000 times that voltage)
} where step <= limit, "--step is above --limit"

Options is cli.Cli {
  file as "PEAKS",
  floor as "--floor HEIGHT",
  limit as "--limit VOLTS",
  step as "--step VOLTS",
  want as "--want ORDER=PERCENT",
  tolerance as "--tolerance POINTS",
  noise as "--noise HEIGHT",
  scatter as "--scatter PERCENT",
  min_vpi as "--min-vpi VOLTS",
  max_vpi as "--max-vpi VOLTS"
}

const poor_fit: u8 = 1
const bad_input: u8 = 2
const lost_output: u8 = 3

type Failure { exit_code: u8, message: Text }

fn refusal(message: Str) -> Failure { Failure { exit_code: bad_input, message } }

fn read_peaks(options: Options) -> peaks.Measurements {
  // The floor and the noise are the ones that the user described.
  claim if succeeds {
    result.noise.floor == options.floor
      and result.noise.scatter == options.scatter / 100.0
      and result.noise.background == (options.noise else (options.floor / 3.0))
  }

  bytes = io.reader_or_stdin(options.file.path()).read_all() catch e { fail refusal("{e}") }
  text = bytes.utf8() else fail refusal("the peaks aren't UTF-8 text")
  noise = Noise {
    floor: options.floor,
    background: options.noise else (options.floor / 3.0),
    scatter: options.scatter / 100.0,
  }

  peaks_file.parse(text, noise) catch e { fail refusal("{e}") }
}

fn request(options: Options) -> Request {
  // The generator is the one that the user described.
  claim result.generator.limit == options.limit and result.generator.step == options.step

  // So are the division and the range of Vpi.
  claim result.wanted.tolerance_points == options.tolerance
  claim result.wanted.tolerance_share() == options.tolerance / 100.0
  claim result.wanted.targets.size == options.want.size
  claim every i, (order, percent) in options.want {
    result.wanted.targets[i] == Target { order: order.abs(), share: percent / 100.0 }
  }

  claim result.min_vpi == options.min_vpi and result.max_vpi == options.max_vpi

  targets =
    options.want.map(((order, percent)) => Target { order: order.abs(), share: percent / 100.0 })
  Request {
    generator: Generator { step: options.step, limit: options.limit },
    wanted: Division { targets, tolerance_points: options.tolerance },
    min_vpi: options.min_vpi,
    max_vpi: options.max_vpi,
  }
}

fn run(options: Options) -> u8 {
  // What's analyzed is what the user gave.
  claim before analysis.analyze(analyzed, asked) {
    identical(asked, request(options)) and any read_peaks(given) returned read {
      identical(given, options) and identical(read, analyzed)
    }
  }

  // What's printed is the report of that analysis, and the exit code says if its fit was poor.
  claim if succeeds {
    any analysis.analyze(analyzed, _) returned analysis {
      io.printed() == report.text(analyzed, analysis).bytes
        and result == if analysis.is_poor_fit() { 1 } else { 0 }
    }
  }

  measured = read_peaks(options)
  found = analysis.analyze(measured, request(options)) catch e { fail refusal(e.message) }
  io.write_stdout(report.text(measured, found)) catch e {
    fail Failure { exit_code: lost_output, message: "the report is incomplete: {e}" }
  }

  if found.is_poor_fit() { poor_fit } else { 0 }
}

fn main() -> u8 {
  options = cli.read<Options>("sidebands") catch e { return cli.report(e) }
  run(options) catch failure {
    io.report(failure.exit_code, "sidebands: {system.unquoted_line(failure.message)}")
  }
}
