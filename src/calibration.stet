// Finds every calibration that fits comparably well with the best.
import math { pi }
import ./bessel { Range }
import ./judging
import ./misfit { highest_alike }
import ./peaks { Measurements }
import ./scoring { Trial }
import ./search

// Enough to narrow any interval to a trillionth.
const halvings = 40

// `strengths` is the interval around `best` that also fits comparably well.
pub data Calibration { best: Trial, strengths: Range }

// Whether the range stops at an end of the search, so that strengths beyond it may fit too.
pub fn Calibration.is_cut_off(self, searched: Range) -> Bool {
  @strengths.low == searched.low or @strengths.high == searched.high
}

// Converts between a strength and Vpi, the voltage for a depth of pi radians, in either direction.
pub fn invert(strength_or_vpi: F64) -> F64 { pi / strength_or_vpi }

// `left` and `right` are the tops of its sides. `bottom` is its lowest point, or if a whole stretch
// is that low, the middle of it.
data Valley { left: Trial, bottom: Trial, right: Trial }

// Dips with no real ridge between them are one valley, so that rounding doesn't turn a flat stretch
// into hundreds of rivals.
fn is_ridge(top: F64, foot: F64) -> Bool { top - foot >= 0.01 + 1e-6 * foot }

// Splits a profile into valleys, each as the positions of its left side, bottom and right side.
fn split_at_ridges(misfits: [F64]) -> List<(Int, Int, Int)> {
  require not misfits.is_empty()

  var found = List<(Int, Int, Int)>(), left = 0, bottom = 0, ridge = 0
  for at, misfit in misfits {
    if is_ridge(misfits[ridge], max(misfits[bottom], misfit)) {
      found.push((left, bottom, ridge))
      left = ridge
      bottom = at
      ridge = at
    } else if misfit < misfits[bottom] {
      bottom = at
      ridge = at
    } else if misfit > misfits[ridge] {
      ridge = at
    }
  }

  found.push((left, bottom, misfits.size - 1))
  found
}

fn halfway(measured: Measurements, a: Trial, b: Trial) -> Trial {
  scoring.trial(measured, (a.strength + b.strength) / 2.0)
}

// Closes in on the lowest point between the neighbors of profile[at].
fn polish(measured: Measurements, profile: [Trial], at: Int) -> Trial {
  claim identical(result, profile[at])
    or (result.misfit < profile[at].misfit and result.is_scored(measured))

  var left = profile[max(at - 1, 0)], bottom = profile[at]
  var right = profile[min(at + 1, profile.size - 1)]
  for _ in 0..halvings {
    (before, after) = (halfway(measured, left, bottom), halfway(measured, bottom, right))
    if before.misfit < bottom.misfit and before.misfit <= after.misfit {
      right = bottom
      bottom = before
    } else if after.misfit < bottom.misfit {
      left = bottom
      bottom = after
    } else {
      left = before
      right = after
    }
  }

  bottom
}

// Whether the misfit stays the same for a hundredth of the profile's spacing, on either side of the
// lowest point by profile[at]. Rounding alone flattens any dip over some shorter distance.
fn is_level(measured: Measurements, profile: [Trial], at: Int, lowest: Trial) -> Bool {
  (left, right) =
    (profile[max(at - 1, 0)].strength, profile[min(at + 1, profile.size - 1)].strength)
  reach = (right - left) / 200.0
  ceiling = highest_alike(measured, lowest.misfit)
  [lowest.strength - reach, lowest.strength + reach].any(strength => {
    left <= strength <= right and scoring.trial(measured, strength).misfit <= ceiling
  })
}

// The middle of the level stretch that `lowest` is in. `valley` is that part of the profile.
fn middle_of_level(measured: Measurements, valley: [Trial], lowest: Trial) -> Trial {
  require not valley.is_empty()

  // It fits as well as the lowest point, apart from rounding.
  claim identical(result, lowest)
    or (result.misfit <= highest_alike(measured, lowest.misfit) and result.is_scored(measured))

  ceiling = highest_alike(measured, lowest.misfit)
  var left = valley[0], right = valley[valley.size - 1]
  for tried in valley {
    if tried.misfit <= ceiling { continue }
    if tried.strength > lowest.strength {
      right = tried
      break
    }

    left = tried
  }

  for _ in 0..halvings {
    (low, high) = (edge(measured, lowest, left, ceiling), edge(measured, lowest, right, ceiling))
    middle = scoring.trial(measured, (low + high) / 2.0)
    if middle.misfit <= ceiling { return middle }

    // It's on a ridge that the profile stepped over, so the stretch ends sooner.
    if middle.strength < lowest.strength { left = middle } else { right = middle }
  }

  lowest
}

fn valleys(measured: Measurements, searched: Range) -> List<Valley> {
  claim every valley in result { valley.bottom.is_scored(measured) }

  profile = search.profile(measured, searched)
  var found = List<Valley>()
  for (left, at, right) in split_at_ridges(profile.map(tried => tried.misfit)) {
    invariant every valley in found { valley.bottom.is_scored(measured) }

    lowest = polish(measured, profile, at)
    bottom = if is_level(measured, profile, at, lowest) {
      middle_of_level(measured, profile[left..right + 1], lowest)
    } else {
      lowest
    }

    found.push(Valley { left: profile[left], bottom, right: profile[right] })
  }

  found
}

// The strength at which a valley's side rises past the threshold, or its top if it never does.
fn edge(measured: Measurements, bottom: Trial, top: Trial, threshold: F64) -> F64 {
  if top.misfit <= threshold { return top.strength }
  var inside = bottom, outside = top
  for _ in 0..halvings {
    middle = halfway(measured, inside, outside)
    if middle.misfit <= threshold { inside = middle } else { outside = middle }
  }

  inside.strength
}

fn survivors(measured: Measurements, found: [Valley], threshold: F64) -> List<Calibration> {
  // A valley becomes a calibration if its misfit is within the threshold, and only then.
  claim every valley in found {
    if valley.bottom.misfit <= threshold {
      any kept in result { identical(kept.best, valley.bottom) }
    }
  }

  claim every kept in result { kept.best.misfit <= threshold }
  claim every kept in result {
    any valley in found { identical(kept.best, valley.bottom) }
  }

  var calibrations = List<Calibration>()
  for valley in found {
    if valley.bottom.misfit <= threshold {
      low = edge(measured, valley.bottom, valley.left, threshold)
      high = edge(measured, valley.bottom, valley.right, threshold)
      calibrations.push(Calibration { best: valley.bottom, strengths: Range { low, high } })
    }
  }

  calibrations
}

// `rivals` has the best fit first. `threshold` is the largest misfit that counted as comparable.
pub data Findings { rivals: List<Calibration>, threshold: F64 }

// Whether each dip that was found in `searched` is among the rivals, if it's within the threshold
// that the lowest dip sets.
pub spec fn has_every_comparable_dip(
  rivals: [Calibration],
  measured: Measurements,
  searched: Range,
) -> Bool {
  any valleys(given, range) returned found {
    identical(given, measured) and identical(range, searched) and any lowest in found {
      threshold = judging.threshold(measured, lowest.bottom.misfit)
      every valley in found {
        not valley.bottom.misfit < lowest.bottom.misfit
          and if valley.bottom.misfit <= threshold {
            any rival in rivals { identical(rival.best, valley.bottom) }
          }
      }
    }
  }
}

pub fn find(measured: Measurements, searched: Range) -> Findings {
  claim has_every_comparable_dip(result.rivals, measured, searched)
  claim every rival in result.rivals { rival.best.misfit <= result.threshold }

  // Whatever the threshold is, no dip is left out unless another beats it by more than 9.
  claim any valleys(_, _) returned found {
    every valley in found {
      if every other in found { valley.bottom.misfit <= other.bottom.misfit + 9.0 } {
        any rival in result.rivals { identical(rival.best, valley.bottom) }
      }
    }
  }

  claim every rival in result.rivals { rival.best.is_scored(measured) }

  found = valleys(measured, searched)
  best = found.min_by(valley => valley.bottom.misfit) else panic("a profile has a valley")
  threshold = judging.threshold(measured, best.bottom.misfit)
  var rivals = survivors(measured, found, threshold)

  // Misfits that print alike are a tie, which the weaker modulator wins.
  rivals.sort_by(rival => (rival.best.misfit.round_to(2), rival.best.strength))
  Findings { rivals, threshold }
}
