// Input that's refused, with exit code 2 and no report.
import server/scenarios { CommandResult, run_command }
import ../analysis
import ../main { with_tool }
import ../peaks
import ./helpers { calibrate, run_labeled, run_on, seven_peaks }

fn refused(message: Str) -> CommandResult {
  CommandResult { exit_code: 2, stderr: "sidebands: {message}\n" }
}

test "bad input is refused" with scenarios {
  with_tool(() => {
    expect calibrate("x") == refused(`"x": no such file or folder`)
    expect run_on("1,0,tall\n") == refused("height: must be a number, on line 2")
    expect run_on("") == refused("there are no peaks")
    expect run_command("sweep --floor 0 --limit 5 --step 0.01")
      == refused("--floor: has to be from 1e-30 to 1e30 (see --help)")
    expect calibrate("sweep", "--min-vpi 5 --max-vpi 4") == refused(analysis.BadRange.empty.message)
    expect calibrate("sweep", "--min-vpi 0.0001") == refused(analysis.BadRange.too_deep.message)
  })
}

test "a step above the limit is refused" with scenarios {
  with_tool(() => {
    expect run_command("- --floor 3 --limit 2 --step 3", input: seven_peaks)
      == refused("--step is above --limit (see --help)")
  })
}

test "heights in dB are refused, with that hint" with scenarios {
  with_tool(() => {
    expect run_on("1,0,-12.5\n1,1,-18.2\n2,0,-20.7\n")
      == refused("every peak is under the noise floor (heights have to be linear, not in dB)")
  })
}

test "a file that isn't UTF-8 is refused" with scenarios {
  with_tool(() => {
    scenarios.write_file("latin", concat(["volts,order,height,note\n1,0,50,", [u8(0xb5)], "W\n"]))
    expect calibrate("latin") == refused("the peaks aren't UTF-8 text")
  })
}

test "a blank label is refused, and so is a file with no spectrum left" with scenarios {
  with_tool(() => {
    expect run_labeled("1,0,636.3,a\n1,1,171.7,a\n2,0,97.4, \n")
      == refused("spectrum: can't be blank or have a control character, on line 4")
    result = run_labeled("0,0,1000,a\n2.2,0,41.2,b\n")
    expect result == refused("{peaks.Unusable.no_spectrum_left}")
    expect result.stderr.contains("spectrum")
  })
}

test "a file of dark spectra is refused, with the rule" with scenarios {
  with_tool(() => {
    expect run_labeled("1,0,5.9,a\n1,1,1.5,a\n2,0,0.8,b\n2,1,3.1,b\n") == refused(
      "no spectrum says anything about Vpi: each needs a height of at least the floor plus three times --noise, a peak above 0 V, and two different orders or voltages"
    )
  })
}

test "a column headed Spectrum is refused, and not fitted at one power" with scenarios {
  input = "volts,order,height,Spectrum\n1.5,-1,290.9,a\n1.5,1,290.9,a\n2,-1,287.8,b\n2,1,287.8,b\n"
  with_tool(() => {
    expect calibrate("-", "--min-vpi 2 --want 0=0", input) == refused(
      "write the labels' heading as `spectrum`, with no capitals and no spaces around it"
    )
  })
}

test "a no-break space after the heading spectrum is refused" with scenarios {
  input = "volts,order,height,spectrum\u{a0}\n1,0,642.8,a\n1,1,170.9,a\n"
  with_tool(() => {
    expect calibrate("-", "", input) == refused(
      "write the labels' heading as `spectrum`, with no capitals and no spaces around it"
    )
  })
}
