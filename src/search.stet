// Maps the misfit over a range of modulator strengths, in radians per volt.
//
// A fixed grid would step over the narrow dips that precise peaks make. So the range is cut into
// cells, and a cell is dropped only if a bound shows that nothing in it fits comparably well. A run
// of the cells that are left is cut finer for one of three reasons:
// 1. It isn't resolved, since its cells are too few or too wide.
// 2. It's a short run that may hide a dip, inside a resolved one.
// 3. Its peaks aren't steady, inside a long run that may hide a dip.
import ./bessel { Range }
import ./judging
import ./misfit
import ./peaks { Measurements }
import ./scoring { Trial }

// Strengths are tried at whole positions along the range, so that a finer cut meets each earlier
// point exactly.
const last_position = 1 << 44

// A stretch that hasn't been ruled out is cut until it has this many cells, each of which spans at
// most this many radians at the top voltage.
const min_cells = 64
const max_cell_depth = 0.005

// A peak is steady across a cell if its amplitude changes by no more than this part of itself.
const steady_change = 0.1

// `cells` cells in a row, starting at the position `start`. `width` is a power of two.
data Stretch { start: Int, cells: Int, width: Int }

// Some of a stretch's cells, by their indexes from `start` up to `end`.
data Run { start: Int, end: Int }

fn Stretch.part(self, run: Run) -> Stretch {
  Stretch { start: @start + run.start * @width, cells: run.end - run.start, width: @width }
}

fn Stretch.finer(self) -> Stretch {
  var cells = @cells * 2, width = @width / 2
  while cells < 2 * min_cells and width > 1 {
    cells *= 2
    width /= 2
  }

  Stretch { start: @start, cells, width }
}

fn Stretch.is_resolved(self, whole_depth: F64) -> Bool {
  cell_depth = whole_depth * F64(@width) / F64(last_position)
  @width == 1 or (@cells >= min_cells and cell_depth <= max_cell_depth)
}

fn strength_at(searched: Range, position: Int) -> F64 {
  fraction = F64(position) / F64(last_position)
  searched.low * (1.0 - fraction) + searched.high * fraction
}

// Cell i lies between trials i and i + 1, and no strength in it has a misfit under bounds[i].
data Sweep { trials: List<Trial>, bounds: List<F64>, is_steady: List<Bool> }

// Whether every peak that counts is steady between the amplitudes of two trials. An unseen peak
// only counts if its spectrum's total in either one would lift it over the floor.
fn are_steady(
  measured: Measurements,
  first: [F64],
  second: [F64],
  left: Trial,
  right: Trial,
) -> Bool {
  for at, spectrum in measured.spectra {
    total = max(left.fits[at].total, right.fits[at].total)
    for i in spectrum.start..spectrum.end {
      (least, most) = (min(first[i].abs(), second[i].abs()), max(first[i].abs(), second[i].abs()))
      counts = measured.peaks[i].reading is :seen(_) or total * most * most > measured.noise.floor
      if counts and (second[i] - first[i]).abs() > steady_change * least { return false }
    }
  }

  true
}

fn sweep(measured: Measurements, searched: Range, stretch: Stretch) -> Sweep {
  claim every tried in result.trials { tried.is_scored(measured) }

  var trials = List<Trial>(), bounds = List<F64>(), is_steady = List<Bool>()
  var previous = List<F64>()
  for edge in 0..=stretch.cells {
    strength = strength_at(searched, stretch.start + edge * stretch.width)
    current = scoring.amplitudes(measured, strength)
    right = scoring.trial_of(measured, strength, current)
    if trials.last() is some(left) {
      cell = Range { low: left.strength, high: strength }
      shares = List.filled_by(current.size, i => {
        peak = measured.peaks[i]
        bessel.tight_share_between(
          peak.order.abs(),
          cell.times(peak.volts),
          previous[i],
          current[i],
        )
      })

      // Counting the edges means that rounding can't drop the cell beside the best trial.
      bound = misfit.best_for_each(measured, shares).sum(fit => fit.misfit)
      bounds.push(min(bound, min(left.misfit, right.misfit)))
      is_steady.push(are_steady(measured, previous, current, left, right))
    }

    trials.push(right)
    previous = current
  }

  Sweep { trials, bounds, is_steady }
}

// Whether a cell may hold a fit that's much better than those at its edges.
fn Sweep.may_hide_dip(self, cell: Int) -> Bool {
  @bounds[cell] < 0.9 * min(@trials[cell].misfit, @trials[cell + 1].misfit) - 1.0
}

// The runs of chosen cells within this one.
fn Run.runs_where(self, is_chosen: fn(Int) -> Bool) -> List<Run> {
  var found = List<Run>(), start = @start
  for cell in @start..=@end {
    if cell < @end and is_chosen(cell) { continue }
    if cell > start { found.push(Run { start, end: cell }) }
    start = cell + 1
  }

  found
}

// The parts of a resolved run that have to be cut finer even so.
fn Sweep.doubtful_parts(self, stretch: Stretch, resolved: Run, whole_depth: F64) -> List<Stretch> {
  var parts = List<Stretch>()
  for doubtful in resolved.runs_where(cell => @may_hide_dip(cell)) {
    if not stretch.part(doubtful).is_resolved(whole_depth) {
      // A dip beside a Bessel function's null can be far narrower than the stretch around it.
      parts.push(stretch.part(doubtful))
    } else if stretch.width > 1 {
      // A long run of doubtful cells is a loose bound, and chasing all of it might never end.
      // Where the peaks are steady the misfit is smooth, so a dip shows in the trials anyway.
      unsteady = doubtful.runs_where(cell => not @is_steady[cell])
      parts.append(unsteady.map(run => stretch.part(run)))
    }
  }

  parts
}

// Returns trials in order of strength, which lie close together wherever the fit may be comparable
// with the best.
pub fn profile(measured: Measurements, searched: Range) -> List<Trial> {
  claim every tried in result { tried.is_scored(measured) }

  whole_depth = (searched.high - searched.low) * measured.top_volts
  var to_cut = Deque<Stretch>(), kept = List<Trial>(), best = F64.infinity()
  to_cut.push_back(Stretch { start: 0, cells: 1, width: last_position })
  while to_cut.pop_front() is some(coarse) {
    invariant every tried in kept { tried.is_scored(measured) }

    stretch = coarse.finer()
    swept = sweep(measured, searched, stretch)
    for tried in swept.trials { best = min(best, tried.misfit) }
    comparable = judging.threshold(measured, best)
    all_cells = Run { start: 0, end: stretch.cells }
    for open in all_cells.runs_where(cell => swept.bounds[cell] <= comparable) {
      if stretch.part(open).is_resolved(whole_depth) {
        kept.extend(swept.trials[open.start..open.end + 1])
        for part in swept.doubtful_parts(stretch, open, whole_depth) { to_cut.push_back(part) }
      } else {
        to_cut.push_back(stretch.part(open))
      }
    }
  }

  kept.sort_by(tried => tried.strength)
  kept.dedup_by(tried => tried.strength)
  kept
}
