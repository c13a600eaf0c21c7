// When a pack can pass from one actor's break offstage to another's.

import ./clock { Seconds }
import ./plan { Swap }
import ./show { Crew, Show, Timing, Wing }

// A break in which an actor could give up a pack, in the wing where they left.
pub data Giving { actor: Size, from: Seconds, until: Seconds, wing: Wing, crosses_after: Bool }

// A break in which an actor could be given one, in the wing where they'll enter, if that's known.
pub data Taking { actor: Size, from: Seconds, until: Seconds, wing: Wing?, crosses_before: Bool }

// A swap that can start at any time from `earliest` to `latest`.
pub data Window {
  giver: Size,
  taker: Size,
  off_in: Wing,
  on_in: Wing,
  earliest: Seconds,
  latest: Seconds,
  length: Seconds,
} where earliest <= latest

pub fn break_after(show: Show, actor: Size, appearance: Size) -> Giving {
  bars = show.actors[actor].appearances
  last = bars[appearance]
  next = bars.get(appearance + 1)
  Giving {
    actor,
    from: last.exits,
    until: next?.enters else clock.last_second,
    wing: last.exit_wing,
    crosses_after: next is some(bar) and bar.entry_wing != last.exit_wing,
  }
}

pub fn break_before(show: Show, actor: Size, appearance: Size) -> Taking {
  bars = show.actors[actor].appearances
  last = bars.get(appearance - 1)
  next = bars[appearance]
  Taking {
    actor,
    from: last?.exits else 0,
    until: next.enters,
    wing: next.entry_wing,
    crosses_before: last is some(bar) and next.entry_wing != bar.exit_wing,
  }
}

pub fn window(giver: Giving, taker: Taking, timing: Timing) -> Window? {
  // Whenever it starts, the swap is inside both breaks and is long enough.
  claim if result is some(found) {
    found.earliest >= max(giver.from, taker.from)
      and found.latest + found.length <= min(giver.until, taker.until)
      and found.length >= timing.change
      and (found.off_in == found.on_in or found.length >= timing.change + timing.cross)
  }

  // It has every start that would work, and no other.
  claim every starts: Seconds {
    could_start_at(giver, taker, timing, starts)
      == (result is some(found) and found.earliest <= starts <= found.latest)
  }

  on_in = taker.wing else giver.wing
  carry = crossing_if(on_in != giver.wing, timing)
  length = timing.change + carry

  // An actor who has to change wings can do so while the pack is being carried.
  taker_ready = taker.from + crossing_if(taker.crosses_before, timing)
  giver_leaves = giver.until - crossing_if(giver.crosses_after, timing)
  taker_leaves = taker.until - crossing_if(taker.wing is none, timing)
  earliest = max(max(giver.from, taker.from), taker_ready - carry)
  latest = min(min(giver.until, taker_leaves) - length, giver_leaves - timing.change)
  if earliest > latest { return none }

  Window {
    giver: giver.actor,
    taker: taker.actor,
    off_in: giver.wing,
    on_in,
    earliest,
    latest,
    length,
  }
}

// The giver's change is at the start of a swap, and the taker's is at its end.
spec fn could_start_at(giver: Giving, taker: Taking, timing: Timing, starts: Int) -> Bool {
  Timing { change, cross } = timing
  is_carried = taker.wing is some(wing) and wing != giver.wing
  ends = if is_carried { starts + change + cross } else { starts + change }
  if giver.crosses_after and giver.until < starts + change + cross { return false }
  if taker.crosses_before and ends - change < taker.from + cross { return false }
  if taker.wing is none and taker.until < ends + cross { return false }
  giver.from <= starts and ends <= giver.until and taker.from <= starts and ends <= taker.until
}

fn crossing_if(is_needed: Bool, timing: Timing) -> Seconds {
  if is_needed { timing.cross } else { 0 }
}

pub fn Window.is_staffed_by(self, crew: Crew) -> Bool {
  not crew.in_wing(@off_in).is_empty() and not crew.in_wing(@on_in).is_empty()
}

// The first start for a taker who can't be fitted until `free_at`. It may be after `latest`.
// The taker's change is at the end of a swap, so the pack can be on its way before they're free.
pub fn Window.earliest_for_taker(self, free_at: Int, timing: Timing) -> Int {
  max(@earliest, free_at + timing.change - @length)
}

pub fn Window.swap_at(self, starts: Seconds) -> Swap {
  require @earliest <= starts <= @latest

  Swap {
    giver: @giver,
    taker: @taker,
    starts,
    ends: starts + @length,
    off_in: @off_in,
    on_in: @on_in,
  }
}

// When a swap's giver can be in a wing, with the change behind them. Once they've gone on again,
// the swap no longer holds them up, since they may cross on the stage.
pub fn giver_free_at(swap: Swap, wing: Wing, show: Show) -> Int {
  crossing = if wing == swap.off_in { 0 } else { show.timing.cross }
  arrives = swap.starts + show.timing.change + crossing
  min(arrives, show.actors[swap.giver].next_entrance(swap.ends) else arrives)
}

// Whether an actor is rid of one pack in time to be fitted with the next.
pub fn is_off_in_time(removal: Swap, fitting: Swap, show: Show) -> Bool {
  giver_free_at(removal, fitting.on_in, show) <= fitting.ends - show.timing.change
}

// Wherever in its window the planner puts a swap, the plan's check of that swap accepts it.
pub proof fn every_swap_in_a_window_is_safe(
  show: Show,
  giver: Size,
  after: Size,
  taker: Size,
  before: Size,
  starts: Seconds,
) {
  require giver < show.actors.size, after < show.actors[giver].appearances.size
  require taker < show.actors.size, before < show.actors[taker].appearances.size

  spec giving = break_after(show, giver, after)
  spec taking = break_before(show, taker, before)
  claim if window(giving, taking, show.timing) is some(found)
      and found.earliest <= starts <= found.latest {
    plan.is_safe(show, found.swap_at(starts))
  }
}
