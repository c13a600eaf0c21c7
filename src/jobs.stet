// The jobs on each wing's list, and who does them.

part of plan

pub data Job {
  pack: Size,
  swap: Swap,
  dresser: Text? = none,  // none if the chart names no crew
}

pub fn Plan.jobs(self, wing: Wing) -> [Job] {
  match wing {
    :left => @left_jobs
    :right => @right_jobs
  }
}

// Returns none if the wing's crew can't do them all.
fn list_jobs(show: Show, routes: [Route], wing: Wing) -> List<Job>? {
  jobs = jobs_in(routes, wing)
  crew = show.crew else return jobs
  share_out(jobs, crew.in_wing(wing))
}

fn jobs_in(routes: [Route], wing: Wing) -> List<Job> {
  var jobs = List<Job>()
  for pack, route in routes {
    for swap in route.swaps {
      if swap.is_in(wing) { jobs.push(Job { pack, swap }) }
    }
  }

  jobs.sorted_by(job => job.swap.starts)
}

// Going down the list, a job goes to the first dresser who is free for all of it.
fn share_out(jobs: [Job], dressers: [Text]) -> List<Job>? {
  var given = List<Job>()
  for job in jobs {
    dresser = try dressers.first_where(name => is_free(name, given, job.swap))
    given.push(Job { ..job, dresser })
  }

  given
}

fn is_free(dresser: Text, given: [Job], swap: Swap) -> Bool {
  not given.any(job => job.swap.overlaps(swap) and job.dresser == dresser)
}
