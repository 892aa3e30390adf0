// Everything that the command works out, before it's put into words.
import ./bessel { Range, max_depth }
import ./calibration { Calibration, invert }
import ./drive { Division, Recommendation, Verdict }
import ./generator { Generator }
import ./judging
import ./noise { Magnitude }
import ./peaks { Measurements }
import ./separation { Proposal }
import ./worst_peak { WorstPeak }

pub data Request {
  generator: Generator,
  wanted: Division,
  min_vpi: Magnitude?,
  max_vpi: Magnitude?,
}

pub data Analysis {
  searched: Range,
  rivals: List<Calibration>,
  worst: WorstPeak?,  // By the first rival, or none unless the fit is poor.
  proposal: Proposal?,
  wanted: Division,
  drives: List<Recommendation>,  // One for each rival, or none if no division is wanted.
  verdict: Verdict?,             // None if no division is wanted.
}

pub fn Analysis.is_poor_fit(self) -> Bool { @worst is not none }

pub table BadRange | message: Str {
  empty            | "--min-vpi has to be below --max-vpi (by default 1/10 and 1000 times the top voltage)"
  too_deep         | "--min-vpi is so low that the top voltage would modulate by over 10000 rad"
}

// By default, the search goes down to a Vpi that's this many times below the top voltage.
const default_reach = 10.0

fn strengths_to_search(request: Request, top_volts: F64) -> Range {
  min_vpi: F64 = request.min_vpi else (top_volts / default_reach)
  max_vpi: F64 = request.max_vpi else (top_volts * 1000.0)
  searched = Range { low: invert(max_vpi), high: invert(min_vpi) }
  if searched.low >= searched.high { fail BadRange.empty }
  if searched.high * top_volts > max_depth { fail BadRange.too_deep }
  searched
}

// The highest voltage that can be added to the file, if the same request is still to search every
// rival's range. Above it, the default range would leave one out, or a given one would be refused.
fn highest_to_add(request: Request, rivals: [Calibration]) -> F64 {
  if request.min_vpi is some(min_vpi) { return max_depth / invert(min_vpi) }
  strongest = rivals.map(rival => rival.strengths.high).max() else panic("there's a rival")
  default_reach * invert(strongest)
}

pub fn analyze(measured: Measurements, request: Request) -> Analysis {
  claim if succeeds { identical(result.wanted, request.wanted) }

  // No recommended voltage is above the limit or between the generator's steps.
  claim if succeeds {
    every advice in result.drives { request.generator.allows(advice.volts) }
  }

  claim if succeeds and result.proposal is some(next) { request.generator.allows(next.volts) }

  // No calibration that was found to fit comparably well is left out.
  claim if succeeds {
    calibration.has_every_comparable_dip(result.rivals, measured, result.searched)
  }

  // Each calibration's chi-square is that of the peaks, in which one under the floor counts only if
  // it's predicted to be taller.
  claim if succeeds {
    every rival in result.rivals { rival.best.is_scored(measured) }
  }

  // The fit is judged by the first of them.
  claim if succeeds {
    any judging.is_poor_fit(_, judged) returned is_poor {
      identical(judged, result.rivals[0].best) and is_poor == result.is_poor_fit()
    }
  }

  // So is the peak that's blamed for a poor fit.
  claim if succeeds and result.worst is some(worst) {
    worst.is_worst_by(result.rivals[0].best, measured)
  }

  // There's a measurement to make whenever there are rivals, and a voltage for each of them
  // whenever a division is wanted.
  claim if succeeds { (result.proposal is not none) == (result.rivals.size > 1) }
  claim if succeeds and request.wanted.targets.size > 0 { result.drives.size == result.rivals.size }

  claim if succeeds and request.wanted.targets.size > 0 {
    every i, rival in result.rivals { result.drives[i].is_for(rival, request.wanted) }
  }

  // A voltage is never settled on a poor fit, or if some rival's range could miss the division.
  claim if succeeds and result.verdict is some(:settled(volts)) {
    request.generator.allows(volts)
      and not result.is_poor_fit()
      and result.drives.size == result.rivals.size
      and every advice in result.drives {
        advice.volts == volts and request.wanted.is_met_throughout(advice)
      }
  }

  // Nor is it settled if a rival's range stops at an end of the search, and so may go on past it.
  claim if succeeds and result.verdict is some(:settled(_)) {
    every rival in result.rivals {
      rival.strengths.low != result.searched.low and rival.strengths.high != result.searched.high
    }
  }

  claim if succeeds and result.verdict is some(:tentative(volts)) {
    request.generator.allows(volts) and not result.is_poor_fit()
  }

  // A division is called out of reach just if no rival's voltage gives it.
  claim if succeeds and request.wanted.targets.size > 0 {
    result.verdict is some(verdict)
      and (verdict is :out_of_reach)
        == every advice in result.drives { not request.wanted.is_met(advice) }
  }

  searched = strengths_to_search(request, measured.top_volts)
  findings = calibration.find(measured, searched)
  rivals = findings.rivals
  proposal: Proposal? = if rivals.size > 1 {
    separation.propose(measured, findings, request.generator.up_to(highest_to_add(request, rivals)))
  } else {
    none
  }

  is_poor_fit = judging.is_poor_fit(measured, rivals[0].best)
  worst: WorstPeak? = if is_poor_fit { worst_peak.find(measured, rivals[0].best) } else { none }
  var drives = List<Recommendation>(), verdict: Verdict? = none
  if not request.wanted.targets.is_empty() {
    for rival in rivals {
      drives.push(drive.recommend(rival, searched, request.wanted, request.generator))
    }

    verdict = drive.verdict(drives, is_poor_fit)
  }

  Analysis { searched, rivals, worst, proposal, wanted: request.wanted, drives, verdict }
}
