// Finds when a wing has more jobs going than it has dressers.
//
// Jobs that all overlap are all going as the first of them ends, so only those moments matter.

import ./plan { Swap }
import ./show { Crew, Wing }

// The last moment of a swap, in one of its wings.
pub data Shortage { wing: Wing, ending: Swap }

pub fn find(swaps: [Swap], crew: Crew) -> List<Shortage> {
  var found = List<Shortage>()
  for wing in Wing.all {
    jobs = swaps.filter(swap => swap.is_in(wing))
    for ending in jobs {
      if dressers_busy(jobs, ending) > crew.in_wing(wing).size {
        found.push(Shortage { wing, ending })
      }
    }
  }

  found
}

// How many dressers a wing's jobs keep busy as one of them ends. A job that takes no time doesn't
// overlap even itself, but it needs a dresser too.
pub fn dressers_busy(jobs: [Swap], ending: Swap) -> Int {
  going = jobs.count(job => is_going_as(job, ending))
  if ending.starts == ending.ends { going + 1 } else { going }
}

fn is_going_as(job: Swap, ending: Swap) -> Bool { job.overlaps(ending) and ending.ends <= job.ends }
