// Finds when a wing has more jobs going than it has dressers, and the ways to settle that.
//
// Jobs that all overlap are all going as the first of them ends, so only those moments matter.

import ./clock { Seconds }
import ./draft { Draft }
import ./needs { Link }
import ./plan { Swap }
import ./show { Crew, Wing }

// The fittings for these needs keep all of a wing's dressers busy from `from` to `until`, and
// another job wants some of that time.
pub data Shortage { wing: Wing, from: Int, until: Int, needs: List<Size> }

// The first `served` of a shortage's needs have a dresser for all of it, if they're fitted at all,
// and the next doesn't. Any plan that fits the crew keeps one of a shortage's rulings.
pub data Ruling { shortage: Shortage, served: Size }

pub fn is_short_handed(crew: Crew, swaps: [Swap]) -> Bool {
  Wing.all.any(wing => {
    jobs = swaps.filter(swap => swap.is_in(wing))
    jobs.any(ending => dressers_busy(jobs, ending) > crew.in_wing(wing).size)
  })
}

// How many dressers a wing's jobs keep busy as one of them ends. A job that takes no time doesn't
// overlap even itself, but it needs a dresser too.
pub fn dressers_busy(jobs: [Swap], ending: Swap) -> Int {
  going = jobs.count(job => is_going_as(job, ending))
  if ending.starts == ending.ends { going + 1 } else { going }
}

fn is_going_as(job: Swap, ending: Swap) -> Bool { job.overlaps(ending) and ending.ends <= job.ends }

type Fitting { need: Size, swap: Swap, latest: Int }

// The shortage whose jobs are least able to wait, since settling it tells the search the most.
// The draft has no swap in a wing that has nobody.
pub fn tightest(draft: Draft, crew: Crew) -> Shortage? {
  fittings = draft.all_links().sorted_by(link => link.window.latest).map(link => {
    Fitting {
      need: link.to_need,
      swap: draft.swap_before[link.to_need],
      latest: link.window.latest,
    }
  })

  var found = List<(Int, Shortage)>()
  for wing in Wing.all {
    dressers = crew.in_wing(wing).size
    jobs = fittings.filter(job => job.swap.is_in(wing))
    for ending in jobs {
      var going = jobs.filter(job => is_going_as(job.swap, ending.swap))
      going.push_unique(ending)
      extra = going.get(dressers) else continue
      urgent = going[..dressers]
      until = urgent.map(job => job.swap.ends).min() else panic("the wing has a dresser")

      // The shortage begins a second before any of these jobs ends. By then the urgent ones have
      // all begun, and it still overlaps the extra one, even if that takes no time.
      from = min(extra.swap.ends, until) - 1
      found.push(
        (extra.latest - until, Shortage { wing, from, until, needs: urgent.map(job => job.need) })
      )
    }
  }

  found.min_by(((time_to_spare, _)) => time_to_spare)?.1
}

pub fn Shortage.rulings(self) -> List<Ruling> {
  List.filled_by(@needs.size + 1, served => Ruling { shortage: self, served })
}

// The first time in a link's window, from `earliest` on, when every ruling lets its swap start.
pub fn first_start(rulings: [Ruling], link: Link, earliest: Int) -> Seconds? {
  var starts = earliest
  while starts <= link.window.latest {
    swap = link.window.swap_at(starts)
    for ruling in rulings {
      starts = max(starts, try ruling.next_start(link.to_need, swap))
    }

    if starts == swap.starts { return starts }
  }

  none
}

// The first time, from the swap's own start on, when the ruling lets it start as a need's fitting.
fn Ruling.next_start(self, need: Size, swap: Swap) -> Int? {
  Shortage { wing, from, until, needs } = @shortage

  // A fitting that's served has to be in that wing, and going from `from` to `until`.
  if needs[..@served].has(need) {
    starts = max(swap.starts, until - (swap.ends - swap.starts))
    return if swap.is_in(wing) and starts <= from { starts } else { none }
  }

  is_clear_of_it = not swap.is_in(wing) or swap.ends <= from or until <= swap.starts
  if is_clear_of_it { return swap.starts }

  // If all of the needs are served, they have every dresser, and any other job has to wait.
  if @served == needs.size { return until }

  // Otherwise the next need is the one that doesn't have a dresser for all of it. A swap can only
  // be put off, so it has to miss the first second. The ruling says nothing about any other need.
  spans_it = swap.starts <= from and until <= swap.ends
  if need == needs[@served] and spans_it { from + 1 } else { swap.starts }
}
