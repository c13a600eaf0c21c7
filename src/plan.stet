// A plan and the rules that it keeps. Nothing here depends on how a plan is found.

part guarantees, jobs

import ./clock { Seconds }
import ./show { Actor, Appearance, Crew, Dresser, Show, Wing }

// The giver and the taker are positions in the show's list of actors.
pub data Swap {
  giver: Size,
  taker: Size,
  starts: Seconds,
  ends: Seconds,
  off_in: Wing,
  on_in: Wing,
}

// A swap that crosses is a job for both wings.
pub fn Swap.is_in(self, wing: Wing) -> Bool { @off_in == wing or @on_in == wing }

pub fn Swap.overlaps(self, other: Swap) -> Bool { @starts < other.ends and other.starts < @ends }

// Where one pack goes. Its first wearer is fitted before the show.
pub data Route { first_wearer: Size, swaps: List<Swap> = [] }

// The time that a pack is on one actor, between two swaps. Its last turn has no end.
pub data Turn { actor: Size, from: Seconds, until: Seconds }

// Only a Plan can be printed, and only safe routes make one.
pub type Plan {
  pub readonly show: Show,
  pub readonly routes: List<Route>,
  left_jobs: List<Job>,
  right_jobs: List<Job>,
}
  claim @routes.size <= @show.packs
  claim every route in @routes { is_in_order(route) }
  claim every route in @routes {
    every swap in route.swaps { is_safe(@show, swap) }
  }
  claim nobody_wears_two(@show, @routes)
  claim all_can_cross_between_swaps(@show, @routes)
  claim lists_every_swap(@routes, :left, @left_jobs) and is_staffed(@show, :left, @left_jobs)
  claim lists_every_swap(@routes, :right, @right_jobs) and is_staffed(@show, :right, @right_jobs)

// Returns none if the routes break a rule.
pub fn Plan.checked(take show: Show, take routes: List<Route>) -> Plan? {
  if routes.size > show.packs { return none }
  if not routes.all(route => is_in_order(route)) { return none }
  if not routes.all(route => route.swaps.all(swap => is_safe(show, swap))) { return none }
  if not nobody_wears_two(show, routes) { return none }
  if not all_can_cross_between_swaps(show, routes) { return none }

  left_jobs = try list_jobs(show, routes, :left)
  right_jobs = try list_jobs(show, routes, :right)
  Plan { show, routes, left_jobs, right_jobs }
}

// A route has one more turn than it has swaps.
pub fn Route.turn(self, at: Size) -> Turn {
  require at <= @swaps.size

  Turn {
    actor: @wearer(at),
    from: if at == 0 { 0 } else { @swaps[at - 1].ends },
    until: if at == @swaps.size { clock.last_second } else { @swaps[at].starts },
  }
}

pub fn Route.turns(self) -> List<Turn> { List.filled_by(@swaps.size + 1, at => @turn(at)) }

fn Route.wearer(self, swaps_done: Size) -> Size {
  require swaps_done <= @swaps.size

  if swaps_done == 0 { @first_wearer } else { @swaps[swaps_done - 1].taker }
}

pub fn Turn.covers(self, actor: Size, appearance: Appearance) -> Bool {
  @actor == actor and @from <= appearance.enters and appearance.exits <= @until
}

// Each swap takes the pack from whoever has it, once the earlier swaps are over.
fn is_in_order(route: Route) -> Bool {
  every at, swap in route.swaps {
    swap.giver == route.wearer(at)
      and every earlier in 0..at { route.swaps[earlier].ends <= swap.starts }
  }
}

pub fn is_safe(show: Show, swap: Swap) -> Bool {
  giver = show.actors.get(swap.giver) else return false
  taker = show.actors.get(swap.taker) else return false
  swap.ends - swap.starts >= show.timing.change + crossing(show, swap.off_in, swap.on_in)
    and is_offstage(giver, swap)
    and is_offstage(taker, swap)
    and is_in_their_wings(giver, taker, swap)
    and giver_can_cross(show, giver, swap)
    and taker_can_cross(show, taker, swap)
}

// A wing that isn't known could be the far one.
fn crossing(show: Show, from: Wing, to: Wing?) -> Seconds {
  if to == from { 0 } else { show.timing.cross }
}

fn is_offstage(actor: Actor, swap: Swap) -> Bool {
  actor.appearances.all(bar => bar.exits <= swap.starts or swap.ends <= bar.enters)
}

fn is_in_their_wings(giver: Actor, taker: Actor, swap: Swap) -> Bool {
  last = giver.appearances.last_where(bar => bar.exits <= swap.starts) else return false
  next = taker.appearances.first_where(bar => swap.ends <= bar.enters) else return false
  last.exit_wing == swap.off_in and (next.entry_wing is none or next.entry_wing == swap.on_in)
}

fn giver_can_cross(show: Show, giver: Actor, swap: Swap) -> Bool {
  next = giver.appearances.first_where(bar => swap.ends <= bar.enters) else return true
  swap.starts + show.timing.change + crossing(show, swap.off_in, next.entry_wing) <= next.enters
}

fn taker_can_cross(show: Show, taker: Actor, swap: Swap) -> Bool {
  next = taker.appearances.first_where(bar => swap.ends <= bar.enters) else return false
  if swap.ends + crossing(show, swap.on_in, next.entry_wing) > next.enters { return false }

  last = taker.appearances.last_where(bar => bar.exits <= swap.starts) else return true
  last.exits + crossing(show, last.exit_wing, swap.on_in) + show.timing.change <= swap.ends
}

fn all_can_cross_between_swaps(show: Show, routes: [Route]) -> Bool {
  swaps = routes.flat_map(route => route.swaps)
  swaps.all(removal => {
    swaps.all(fitting => {
      removal.giver != fitting.taker or can_cross_between(show, removal, fitting)
    })
  })
}

// An actor who gives up a pack and gets one in the same break has to get from one job to the other.
fn can_cross_between(show: Show, removal: Swap, fitting: Swap) -> Bool {
  actor = show.actors.get(removal.giver) else return false
  (from, until) = (min(removal.starts, fitting.starts), max(removal.ends, fitting.ends))
  if actor.appearances.any(bar => from < bar.exits and bar.enters < until) { return true }

  arrives = removal.starts + show.timing.change + crossing(show, removal.off_in, fitting.on_in)
  arrives + show.timing.change <= fitting.ends
}

fn nobody_wears_two(show: Show, routes: [Route]) -> Bool {
  every pack, route in routes {
    every earlier in 0..pack { are_worn_apart(show, routes[earlier], route) }
  }
}

fn are_worn_apart(show: Show, one: Route, other: Route) -> Bool {
  every turn in 0..one.swaps.size + 1 {
    every other_turn in 0..other.swaps.size + 1 {
      one.wearer(turn) != other.wearer(other_turn)
        or is_off_first(show, one, turn, other, other_turn)
        or is_off_first(show, other, other_turn, one, turn)
    }
  }
}

// A swap keeps its giver for a change at its start, and its taker for a change at its end.
fn is_off_first(show: Show, last: Route, turn: Size, next: Route, next_turn: Size) -> Bool {
  removal = last.swaps.get(turn) else return false
  fitting = next.swaps.get(next_turn - 1) else return false
  removal.starts + show.timing.change <= fitting.ends - show.timing.change
}

pub fn Plan.lacks_microphone(self, actor: Size, appearance: Appearance) -> Bool {
  claim result == (appearance.is_speaking and not @is_miked_throughout(actor, appearance))

  appearance.is_speaking and not @routes.any(route => {
    any at in 0..route.swaps.size + 1 { route.turn(at).covers(actor, appearance) }
  })
}

// Some pack was put on the actor before the entrance, and stays on until after the exit.
spec fn Plan.is_miked_throughout(self, actor: Int, bar: Appearance) -> Bool {
  any route in @routes {
    any done in 0..route.swaps.size + 1 {
      is_put_on(route, done, actor, bar.enters)
        and (done == route.swaps.size or bar.exits <= route.swaps[done].starts)
    }
  }
}

spec fn is_put_on(route: Route, swaps_done: Int, actor: Int, second: Int) -> Bool {
  fitting = route.swaps.get(swaps_done - 1) else return route.first_wearer == actor
  fitting.taker == actor and fitting.ends <= second
}

pub spec fn Plan.mikes_every_line(self) -> Bool {
  every actor, row in @show.actors {
    every bar in row.appearances {
      if bar.is_speaking { @is_miked_throughout(actor, bar) }
    }
  }
}

// Every appearance that lacks a microphone, with its actor.
pub fn Plan.unmiked(self) -> List<(Size, Appearance)> {
  claim every actor, row in @show.actors {
    every bar in row.appearances {
      if bar.is_speaking { @is_miked_throughout(actor, bar) or result.has((actor, bar)) }
    }
  }

  claim every (actor, bar) in result { bar.is_speaking and not @is_miked_throughout(actor, bar) }
  claim every (actor, bar) in result {
    actor < @show.actors.size and @show.actors[actor].appearances.has(bar)
  }

  claim result.is_empty() == @mikes_every_line()

  var found = List<(Size, Appearance)>()
  for actor, row in @show.actors {
    for bar in row.appearances {
      if @lacks_microphone(actor, bar) { found.push((actor, bar)) }
    }
  }

  found
}
