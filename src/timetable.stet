// Swaps with their times, which a crew can carry out together.

import ./draft { Draft, TimedLink }
import ./handover
import ./needs { Link, Need }
import ./plan { Swap }
import ./shortage
import ./show { Crew, Show, Wing }

pub type Timetable {
  show: read Show,
  crew: read Crew,
  needs: [Need],
  bookings: List<Booking> = [],  // in order of start
  swap_before: List<Swap?>,      // by need
  swap_after: List<Swap?>,
}

type Booking { link: Link, swap: Swap }

pub fn Timetable.new(show: Show, crew: Crew, needs: [Need]) -> Timetable {
  no_swaps: List<Swap?> = List.filled(needs.size, none)
  Timetable { show, crew, needs, swap_before: no_swaps, swap_after: no_swaps }
}

// Takes the swaps of a draft that fits the crew, at the times that it gives them.
pub fn Timetable.add_all(edit self, draft: Draft) {
  for link in draft.all_links() { @add(link, draft.swap_before[link.to_need]) }
}

// The first time that a link's swap could start, with the others left alone. It would take the
// place of any swap from the same need or to the same need, so those don't hold it up.
pub fn Timetable.earliest(self, link: Link) -> TimedLink? {
  window = link.window
  if not window.is_staffed_by(@crew) { return none }

  var starts: Int = window.earliest
  if @needs[link.to_need].previous is some(previous) and @swap_after[previous] is some(removal) {
    free_at = handover.giver_free_at(removal, window.on_in, @show)
    starts = window.earliest_for_taker(free_at, @show.timing)
  }

  while starts <= window.latest {
    swap = window.swap_at(starts)
    if @busy_until(link, swap) is some(later) {
      starts = later
      continue
    }

    if @needs[link.from_need].next is some(next) and @swap_before[next] is some(fitting) {
      if not handover.is_off_in_time(swap, fitting, @show) { return none }
    }

    return TimedLink { link, starts }
  }

  none
}

// If all of a wing's dressers are busy during the swap, returns when the first of them is done.
fn Timetable.busy_until(self, link: Link, swap: Swap) -> Int? {
  longest = @show.timing.change + @show.timing.cross
  first = @bookings.partition_point(other => other.swap.starts + longest < swap.starts)
  for wing in Wing.all {
    if not swap.is_in(wing) { continue }

    var jobs = List<Swap>()
    for other in @bookings[first..] {
      if other.swap.starts >= swap.ends { break }
      if other.link.from_need == link.from_need or other.link.to_need == link.to_need { continue }
      if other.swap.is_in(wing) and other.swap.overlaps(swap) { jobs.push(other.swap) }
    }

    for job in jobs {
      if shortage.dressers_busy(jobs, job) >= @crew.in_wing(wing).size { return job.ends }
    }
  }

  none
}

// Books a link's swap as early as it can be, which may move it up. Returns whether it fits.
pub fn Timetable.book(edit self, link: Link) -> Bool {
  timed = @earliest(link) else return false
  swap = link.window.swap_at(timed.starts)
  if @swap_before[link.to_need] != swap {
    @keep((other, _) => other != link)
    @add(link, swap)
  }

  true
}

fn Timetable.add(edit self, link: Link, swap: Swap) {
  at = @bookings.partition_point(other => other.swap.starts <= swap.starts)
  @bookings.insert(at, Booking { link, swap })
  @swap_after[link.from_need] = swap
  @swap_before[link.to_need] = swap
}

pub fn Timetable.keep(edit self, is_kept: fn(Link, Swap) -> Bool) {
  for at in reverse 0..@bookings.size {
    Booking { link, swap } = @bookings[at]
    if is_kept(link, swap) { continue }

    @swap_after[link.from_need] = none
    @swap_before[link.to_need] = none
    _ = @bookings.remove(at)
  }
}

// Gives each of a draft's swaps the time that's booked for it.
pub fn Timetable.apply_to(self, draft: Draft) -> Draft {
  draft.retimed(link => {
    TimedLink { link, starts: @swap_before[link.to_need]?.starts else panic("it has been booked") }
  })
}

// Moves up the swaps of a draft that fits the crew, until none could start earlier.
pub fn move_up_swaps(draft: Draft, show: Show, crew: Crew, needs: [Need]) -> Draft {
  links = draft.all_links()
  var timetable = Timetable(show, crew, needs)
  timetable.add_all(draft)
  loop {
    before = copy timetable.swap_before
    for link in links {
      if not timetable.book(link) { panic("a swap fits where it already is") }
    }

    if timetable.swap_before == before { return timetable.apply_to(draft) }
  }
}
