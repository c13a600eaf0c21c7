// The jobs on each wing's list, and who does them.

part of plan

pub data Job {
  pack: Size,
  swap: Swap,
  dresser: Text? = none,  // none if the chart names no crew
}

pub fn Plan.jobs(self, wing: Wing) -> [Job] {
  match wing {
    :left => @left_jobs
    :right => @right_jobs
  }
}

pub fn Plan.jobs_of(self, dresser: Dresser) -> List<Job> {
  @jobs(dresser.wing).filter(job => job.dresser == dresser.name)
}

// The other wing's dresser, for a job on this wing's list whose pack crosses.
pub fn Plan.partner(self, job: Job, wing: Wing) -> Text? {
  swap = job.swap
  if swap.off_in == swap.on_in { return none }

  far_wing = if wing == swap.off_in { swap.on_in } else { swap.off_in }
  far_job = @jobs(far_wing).first_where(other => other.pack == job.pack and other.swap == swap)
    else panic("a swap is a job in each of its wings")

  far_job.dresser
}

spec fn lists_every_swap(routes: [Route], wing: Wing, jobs: [Job]) -> Bool {
  every pack, route in routes {
    every swap in route.swaps {
      if swap.is_in(wing) {
        any job in jobs { job.pack == pack and job.swap == swap }
      }
    }
  }
}

spec fn is_staffed(show: Show, wing: Wing, jobs: [Job]) -> Bool {
  crew = show.crew else return true
  are_shared_among(jobs, crew.in_wing(wing))
}

spec fn are_shared_among(jobs: [Job], dressers: [Text]) -> Bool {
  every at, job in jobs {
    job.dresser is some(name) and dressers.has(name) and every earlier in 0..at {
      jobs[earlier].dresser != job.dresser or not jobs[earlier].swap.overlaps(job.swap)
    }
  }
}

// Returns none if the wing's crew can't do them all.
fn list_jobs(show: Show, routes: [Route], wing: Wing) -> List<Job>? {
  claim if result is some(listed) {
    lists_every_swap(routes, wing, listed) and is_staffed(show, wing, listed)
  }

  jobs = jobs_in(routes, wing)
  crew = show.crew else return jobs
  share_out(jobs, crew.in_wing(wing))
}

fn jobs_in(routes: [Route], wing: Wing) -> List<Job> {
  claim lists_every_swap(routes, wing, result)

  var jobs = List<Job>()
  for pack, route in routes {
    for swap in route.swaps {
      if swap.is_in(wing) { jobs.push(Job { pack, swap }) }
    }
  }

  jobs.sorted_by(job => job.swap.starts)
}

// Going down the list, a job goes to the first dresser who is free for all of it.
fn share_out(jobs: [Job], dressers: [Text]) -> List<Job>? {
  claim if result is some(shared) { are_shared_among(shared, dressers) }
  claim if result is some(shared) {
    shared.size == jobs.size
      and every at, job in jobs { shared[at].pack == job.pack and shared[at].swap == job.swap }
  }

  var given = List<Job>()
  for job in jobs {
    dresser = try dressers.first_where(name => is_free(name, given, job.swap))
    given.push(Job { ..job, dresser })
  }

  given
}

fn is_free(dresser: Text, given: [Job], swap: Swap) -> Bool {
  not given.any(job => job.swap.overlaps(swap) and job.dresser == dresser)
}
