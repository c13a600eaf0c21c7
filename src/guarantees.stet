// What a theater can rely on in any Plan. No claim here calls the checks in plan.stet, so a slip in
// one of those loses a proof.

part of plan

// A pack is off one wearer for at least a whole change before it is on any later one.
pub proof fn no_pack_is_on_two_actors(plan: Plan, pack: Size, first: Size, second: Size) {
  require pack < plan.routes.size, first < second <= plan.routes[pack].swaps.size
  claim plan.routes[pack].turn(first).until + plan.show.timing.change
    <= plan.routes[pack].turn(second).from
}

// As a crew would see it: the pack was put on the actor, and no job since has taken it off them.
spec fn is_wearing(route: Route, actor: Int, second: Int) -> Bool {
  any done in 0..route.swaps.size + 1 {
    is_put_on(route, done, actor, second) and every later in done..route.swaps.size {
      route.swaps[later].giver != actor or second < route.swaps[later].starts
    }
  }
}

pub proof fn a_pack_has_one_wearer(plan: Plan, pack: Size, one: Int, other: Int, second: Int) {
  require pack < plan.routes.size, one != other
  claim not (is_wearing(plan.routes[pack], one, second)
    and is_wearing(plan.routes[pack], other, second))
}

// So the giver, whom the proofs below keep offstage, is the one who has the pack.
pub proof fn a_pack_comes_off_its_wearer(plan: Plan, pack: Size) {
  require pack < plan.routes.size
  claim every at, swap in plan.routes[pack].swaps {
    is_put_on(plan.routes[pack], at, swap.giver, swap.starts)
  }
}

spec fn is_onstage(actor: Actor, second: Int) -> Bool {
  any bar in actor.appearances { bar.enters <= second < bar.exits }
}

spec fn is_midway(actor: Actor, time: Int) -> Bool {
  any bar in actor.appearances { bar.enters < time < bar.exits }
}

pub proof fn nobody_is_onstage_in_a_swap(plan: Plan, pack: Size, second: Int) {
  require pack < plan.routes.size
  claim every swap in plan.routes[pack].swaps {
    if swap.starts <= second < swap.ends {
      not is_onstage(plan.show.actors[swap.giver], second)
        and not is_onstage(plan.show.actors[swap.taker], second)
    }
  }

  // A swap that takes no time has no such second, and still can't be in the middle of a bar.
  claim every swap in plan.routes[pack].swaps {
    not is_midway(plan.show.actors[swap.giver], swap.starts)
      and not is_midway(plan.show.actors[swap.taker], swap.starts)
  }
}

pub proof fn no_swap_is_rushed(plan: Plan, pack: Size) {
  require pack < plan.routes.size
  claim every swap in plan.routes[pack].swaps { swap.starts + plan.show.timing.change <= swap.ends }
  claim every swap in plan.routes[pack].swaps {
    if swap.off_in != swap.on_in {
      swap.starts + plan.show.timing.change + plan.show.timing.cross <= swap.ends
    }
  }
}

// The pack is on the actor, or is being put on or taken off. Its first wearer has it before the
// show, and its last wearer after.
spec fn has_pack(show: Show, route: Route, actor: Int, second: Int) -> Bool {
  any done in 0..route.swaps.size + 1 {
    has_begun_fitting(show, route, done, actor, second)
      and (done == route.swaps.size or second < route.swaps[done].starts + show.timing.change)
  }
}

spec fn has_begun_fitting(show: Show, route: Route, done: Int, actor: Int, second: Int) -> Bool {
  fitting = route.swaps.get(done - 1) else return route.first_wearer == actor
  fitting.taker == actor and fitting.ends - show.timing.change <= second
}

pub proof fn nobody_has_two_packs(plan: Plan, first: Size, other: Size, actor: Int, second: Int) {
  require first < other < plan.routes.size
  claim not (has_pack(plan.show, plan.routes[first], actor, second)
    and has_pack(plan.show, plan.routes[other], actor, second))
}

spec fn Plan.has_swap(self, swap: Swap) -> Bool {
  any route in @routes { route.swaps.has(swap) }
}

spec fn is_last_before(actor: Actor, bar: Appearance, time: Int) -> Bool {
  bar.exits <= time and not any other in actor.appearances { bar.exits < other.exits <= time }
}

spec fn is_next_after(actor: Actor, bar: Appearance, time: Int) -> Bool {
  time <= bar.enters and not any other in actor.appearances { time <= other.enters < bar.enters }
}

// The proofs below are about these two appearances, so they leave out no swap.
pub proof fn a_swap_is_between_an_exit_and_an_entrance(plan: Plan, swap: Swap) {
  require plan.has_swap(swap)

  spec giver = plan.show.actors[swap.giver]
  spec taker = plan.show.actors[swap.taker]
  claim any last in giver.appearances { is_last_before(giver, last, swap.starts) }
  claim any next in taker.appearances { is_next_after(taker, next, swap.ends) }

  prove is_in_their_wings(giver, taker, swap)
}

// The wings here are the chart's, whatever the swap says of itself.
pub proof fn a_pack_has_time_to_cross(plan: Plan, swap: Swap, last: Appearance, next: Appearance) {
  require plan.has_swap(swap)

  spec giver = plan.show.actors[swap.giver]
  spec taker = plan.show.actors[swap.taker]
  spec both = plan.show.timing.change + plan.show.timing.cross

  require giver.appearances.has(last), is_last_before(giver, last, swap.starts)
  require taker.appearances.has(next), is_next_after(taker, next, swap.ends)

  claim swap.off_in == last.exit_wing
  claim if next.entry_wing is some(wing) { swap.on_in == wing }
  claim if next.entry_wing is some(wing) and wing != last.exit_wing {
    swap.starts + both <= swap.ends
  }

  prove is_in_their_wings(giver, taker, swap)
}

// A pack is being taken off the actor, or put on, in that wing. Both ends of the change count.
spec fn is_changing_in(show: Show, swap: Swap, actor: Int, wing: Wing, time: Int) -> Bool {
  is_giving = swap.giver == actor and swap.starts <= time <= swap.starts + show.timing.change
  is_taking = swap.taker == actor and swap.ends - show.timing.change <= time <= swap.ends
  (is_giving and wing == swap.off_in) or (is_taking and wing == swap.on_in)
}

// Nobody is needed for a change in one wing within a crossing of their last exit or next entrance,
// unless that's known to be by the same wing.
pub proof fn an_actor_has_time_to_cross(
  plan: Plan,
  swap: Swap,
  actor: Size,
  wing: Wing,
  time: Int,
) {
  require plan.has_swap(swap), is_changing_in(plan.show, swap, actor, wing, time)

  spec row = plan.show.actors[actor]
  claim every bar in row.appearances {
    if is_last_before(row, bar, time) and bar.exit_wing != wing {
      bar.exits + plan.show.timing.cross <= time
    }
  }

  claim every bar in row.appearances {
    if is_next_after(row, bar, time) and bar.entry_wing != wing {
      time + plan.show.timing.cross <= bar.enters
    }
  }
}

// In one break, an actor's next fitting waits until their last pack is off and they have crossed.
pub proof fn an_actor_has_time_between_packs(
  plan: Plan,
  removal: Swap,
  fitting: Swap,
  next: Appearance,
) {
  require plan.has_swap(removal), plan.has_swap(fitting), removal.giver == fitting.taker

  spec row = plan.show.actors[removal.giver]
  spec timing = plan.show.timing

  require is_next_after(row, next, removal.ends), is_next_after(row, next, fitting.ends)

  claim if removal.off_in != fitting.on_in {
    removal.starts + timing.change + timing.cross <= fitting.ends - timing.change
  }

  spec swaps = plan.routes.flat_map(route => route.swaps)
  prove swaps.has(removal) and swaps.has(fitting)
  prove can_cross_between(plan.show, removal, fitting)
}

// So a pack that crosses has a dresser in each wing, both for the whole swap.
pub proof fn a_swap_is_a_job_in_each_of_its_wings(plan: Plan, pack: Size, swap: Swap, wing: Wing) {
  require pack < plan.routes.size, plan.routes[pack].swaps.has(swap)
  require wing == swap.off_in or wing == swap.on_in
  claim any job in plan.jobs(wing) { job.pack == pack and job.swap == swap }
}

pub proof fn a_job_has_a_dresser_of_its_own_wing(plan: Plan, crew: Crew) {
  require plan.show.crew == crew
  claim every job in plan.jobs(:left) { job.dresser is some(name) and crew.left.has(name) }
  claim every job in plan.jobs(:right) { job.dresser is some(name) and crew.right.has(name) }
}

// One is done by the time that the other starts, even if it takes no time.
pub proof fn no_dresser_has_two_jobs_at_once(plan: Plan, wing: Wing, first: Size, second: Size) {
  require plan.show.crew is not none, first < second < plan.jobs(wing).size

  spec one = plan.jobs(wing)[first]
  spec other = plan.jobs(wing)[second]
  claim if one.dresser == other.dresser {
    one.swap.ends <= other.swap.starts or other.swap.ends <= one.swap.starts
  }
}

// A job includes its pack and its times, so those are the same as on the wing's list.
pub proof fn a_dresser_gets_their_jobs_and_no_others(plan: Plan, dresser: Dresser) {
  claim every job in plan.jobs(dresser.wing) {
    if job.dresser == dresser.name { plan.jobs_of(dresser).has(job) }
  }

  claim every job in plan.jobs_of(dresser) {
    job.dresser == dresser.name and plan.jobs(dresser.wing).has(job)
  }
}

// Nobody is sent to meet a dresser who isn't there for the same pack at the same time.
pub proof fn a_partner_has_the_other_end_of_the_swap(plan: Plan, job: Job, near: Wing, far: Wing) {
  require job.pack < plan.routes.size, plan.routes[job.pack].swaps.has(job.swap)
  require plan.show.crew is not none, job.swap.is_in(near), near != far
  claim (plan.partner(job, near) is none) == (job.swap.off_in == job.swap.on_in)
  claim if plan.partner(job, near) is some(name) {
    any other in plan.jobs(far) {
      other.dresser == name and other.pack == job.pack and other.swap == job.swap
    }
  }
}
