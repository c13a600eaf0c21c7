// When a pack can pass from one actor's break offstage to another's.

import ./clock { Seconds }
import ./plan { Swap }
import ./show { Show, Timing, Wing }

// A break in which an actor could give up a pack, in the wing where they left.
pub data Giving { actor: Size, from: Seconds, until: Seconds, wing: Wing, crosses_after: Bool }

// A break in which an actor could be given one, in the wing where they'll enter, if that's known.
pub data Taking { actor: Size, from: Seconds, until: Seconds, wing: Wing?, crosses_before: Bool }

// A swap that can start at any time from `earliest` to `latest`.
pub data Window {
  giver: Size,
  taker: Size,
  off_in: Wing,
  on_in: Wing,
  earliest: Seconds,
  latest: Seconds,
  length: Seconds,
} where earliest <= latest

pub fn break_after(show: Show, actor: Size, appearance: Size) -> Giving {
  bars = show.actors[actor].appearances
  last = bars[appearance]
  next = bars.get(appearance + 1)
  Giving {
    actor,
    from: last.exits,
    until: next?.enters else show.ends(),
    wing: last.exit_wing,
    crosses_after: next is some(bar) and bar.entry_wing != last.exit_wing,
  }
}

pub fn break_before(show: Show, actor: Size, appearance: Size) -> Taking {
  bars = show.actors[actor].appearances
  last = bars.get(appearance - 1)
  next = bars[appearance]
  Taking {
    actor,
    from: last?.exits else 0,
    until: next.enters,
    wing: next.entry_wing,
    crosses_before: last is some(bar) and next.entry_wing != bar.exit_wing,
  }
}

pub fn window(giver: Giving, taker: Taking, timing: Timing) -> Window? {
  // Whenever it starts, the swap is inside both breaks and is long enough.
  claim if result is some(found) {
    found.earliest >= max(giver.from, taker.from)
      and found.latest + found.length <= min(giver.until, taker.until)
      and found.length >= timing.change
      and (found.off_in == found.on_in or found.length >= timing.change + timing.cross)
  }

  on_in = taker.wing else giver.wing
  carry = crossing_if(on_in != giver.wing, timing)
  length = timing.change + carry

  // An actor who has to change wings can do so while the pack is being carried.
  taker_ready = taker.from + crossing_if(taker.crosses_before, timing)
  giver_leaves = giver.until - crossing_if(giver.crosses_after, timing)
  taker_leaves = taker.until - crossing_if(taker.wing is none, timing)
  earliest = max(max(giver.from, taker.from), taker_ready - carry)
  latest = min(min(giver.until, taker_leaves) - length, giver_leaves - timing.change)
  if earliest > latest { return none }

  Window {
    giver: giver.actor,
    taker: taker.actor,
    off_in: giver.wing,
    on_in,
    earliest,
    latest,
    length,
  }
}

fn crossing_if(is_needed: Bool, timing: Timing) -> Seconds {
  if is_needed { timing.cross } else { 0 }
}

pub fn Window.swap_at(self, starts: Seconds) -> Swap {
  require @earliest <= starts <= @latest

  Swap {
    giver: @giver,
    taker: @taker,
    starts,
    ends: starts + @length,
    off_in: @off_in,
    on_in: @on_in,
  }
}
