// A slow planner, written from the rules, that tries every plan at every second. It shares no code
// with the program. A column is a second, and a wing is its letter.

import random

pub data Bar { enters: Int, exits: Int, letter: Text, exit: Text, speaks: Bool }

pub data Play {
  packs: Int,
  change: Int,
  cross: Int,
  rows: List<List<Bar>>,
  crew: (Int, Int)? = none,
}

const play_seconds = 26

pub fn random_play(seed: u32) -> Play {
  var rng = random.new(seed), rows = List<List<Bar>>()
  for _ in 0..3 + rng.below(2) {
    var bars = List<Bar>(), enters: Int = rng.below(8)
    loop {
      exits = enters + 3 + rng.below(2) * rng.below(6)
      if exits > play_seconds { break }

      letter = ["", "L", "R"][rng.below(3)]
      exit = ["L", "R"][rng.below(2)]
      bars.push(Bar { enters, exits, letter, exit, speaks: rng.below(5) < 3 })
      enters = exits + 1 + rng.below(9)
    }

    rows.push(bars)
  }

  Play { packs: 1 + rng.below(3), change: rng.below(4), cross: rng.below(3), rows }
}

// Most of the cast speaks once, early or late, so that several swaps come together.
pub fn crowded_play(seed: u32) -> Play {
  var rng = random.new(seed), rows = List<List<Bar>>()
  for actor in 0..4 + rng.below(3) {
    var bars = List<Bar>(), enters: Int = rng.below(4) + actor % 2 * 8, speaks = true
    while enters + 5 <= play_seconds {
      exits = enters + 3 + rng.below(3)
      letter = ["", "L", "L", "R"][rng.below(4)]
      bars.push(Bar { enters, exits, letter, exit: ["L", "L", "R"][rng.below(3)], speaks })
      enters = exits + 1 + rng.below(20)
      speaks = rng.below(3) == 0
    }

    rows.push(bars)
  }

  crew = (1 + rng.below(4) / 3, 1 + rng.below(2))
  Play { packs: 2 + rng.below(2), change: rng.below(4), cross: rng.below(5), rows, crew }
}

fn crew_line(wing: Str, dressers: Int) -> Text {
  names = List.filled_by(dressers, at => "{wing} {at}").join(", ")
  "{wing} crew: {if dressers == 0 { "none" } else { names }}\n"
}

pub fn Play.chart(self) -> Text {
  var text = "packs: {@packs}\nchange: {@change}s\ncross: {@cross}s\n"
  if @crew is some((left, right)) {
    text.add(crew_line("left", left) + crew_line("right", right))
  }

  text.add("|{"Harbor {play_seconds}s".pad_end(play_seconds)}|\n")
  for actor, bars in @rows {
    var row = ""
    for bar in bars {
      row = row.pad_end(bar.enters) + bar.letter
      row = row.pad_end(bar.exits - 1, if bar.speaks { '=' } else { '-' }) + bar.exit
    }

    text.add("Actor {actor}|{row.pad_end(play_seconds)}|\n")
  }

  text
}

// The wing where the actor last left, or "" if they haven't been on.
fn Play.last_exit(self, actor: Int, time: Int) -> Text {
  @rows[actor].last_where(bar => bar.exits <= time)?.exit else ""
}

fn Play.next_entrance(self, actor: Int, time: Int) -> (Int, Text)? {
  bar = try @rows[actor].first_where(bar => bar.enters >= time)
  (bar.enters, if bar.letter == "" { @last_exit(actor, time) } else { bar.letter })
}

fn Play.walk(self, from: Str, to: Str) -> Int {
  if from == to { 0 } else { @cross }
}

pub data Handover { ends: Int, off_in: Text, on_in: Text }

pub fn Play.handover(self, giver: Int, taker: Int, starts: Int) -> Handover? {
  off_in = @last_exit(giver, starts)
  (entrance, entry_wing) = try @next_entrance(taker, starts)
  on_in = if entry_wing == "" { off_in } else { entry_wing }
  ends = starts + @change + @walk(off_in, on_in)
  for actor in [giver, taker] {
    if @rows[actor].any(bar => bar.enters < ends and starts < bar.exits) { return none }
  }

  if ends + @walk(on_in, entry_wing) > entrance { return none }
  if @next_entrance(giver, starts) is some((time, wing)) {
    if starts + @change + @walk(off_in, wing) > time { return none }
  }

  if @rows[taker].last_where(bar => bar.exits <= starts) is some(last) {
    if last.exits + @walk(last.exit, on_in) + @change > ends { return none }
  }

  Handover { ends, off_in, on_in }
}

// An actor has a pack from the start of the change that fits it to the end of the one that removes
// it.
type Hold { actor: Int, from: Int = -99, on_in: Text = "", until: Int = 99, off_in: Text = "" }
type Pack { hold: Hold, free_at: Int }
type Job { wing: Text, starts: Int, ends: Int, dresser: Int = 0 }

// Appearances without a microphone, their seconds, swaps and crossings. Less is better.
pub type Score = (Int, Int, Int, Int)

type Attempt {
  packs: List<Pack> = [],
  past: List<Hold> = [],
  jobs: List<Job> = [],
  score: Score = (0, 0, 0, 0),
}

pub fn Play.best_score(self) -> Score {
  var lines = List<(Int, Bar)>(), best: Score = (99, 0, 0, 0)
  for actor, bars in @rows {
    for bar in bars {
      if bar.speaks { lines.push((actor, bar)) }
    }
  }

  @try_all(lines.sorted_by(line => line.1.enters), Attempt {}, edit best)
  best
}

fn Play.try_all(self, lines: [(Int, Bar)], so_far: Attempt, edit best: Score) {
  if so_far.score >= best or not @can_staff(so_far.jobs, []) { return }

  (actor, bar) = lines.first() else {
    if @are_apart(so_far.past + so_far.packs.map(pack => pack.hold)) { best = so_far.score }
    return
  }

  if so_far.packs.size < @packs {
    var next = copy so_far
    next.packs.push(Pack { hold: Hold { actor }, free_at: bar.exits })
    @try_all(lines[1..], next, edit best)
  }

  for at, pack in so_far.packs {
    if pack.hold.actor == actor {
      var next = copy so_far
      next.packs[at].free_at = bar.exits
      @try_all(lines[1..], next, edit best)
      continue
    }

    for starts in pack.free_at..=bar.enters {
      Handover { ends, off_in, on_in } = @handover(pack.hold.actor, actor, starts) else continue
      var next = copy so_far
      next.past.push(Hold { ..pack.hold, until: starts + @change, off_in })
      next.packs[at] = Pack {
        hold: Hold { actor, from: ends - @change, on_in },
        free_at: bar.exits,
      }

      for wing in Set.of([off_in, on_in]) { next.jobs.push(Job { wing, starts, ends }) }
      next.score.2 += 1
      if off_in != on_in { next.score.3 += 1 }
      @try_all(lines[1..], next, edit best)
    }
  }

  var without = copy so_far
  without.score.0 += 1
  without.score.1 += bar.exits - bar.enters
  @try_all(lines[1..], without, edit best)
}

// Tries every dresser for every job.
fn Play.can_staff(self, jobs: [Job], given: [Job]) -> Bool {
  (left, right) = @crew else return true
  job = jobs.first() else return true
  for dresser in 0..if job.wing == "L" { left } else { right } {
    own = given.filter(other => other.wing == job.wing and other.dresser == dresser)
    if not own.all(other => other.ends <= job.starts or job.ends <= other.starts) { continue }
    if @can_staff(jobs[1..], given + [Job { ..job, dresser }]) { return true }
  }

  false
}

fn Play.are_apart(self, holds: [Hold]) -> Bool {
  for at, a in holds {
    for b in holds[..at] {
      if a.actor == b.actor and not @is_before(a, b) and not @is_before(b, a) { return false }
    }
  }

  true
}

// An actor who goes on in between leaves by whichever wing the chart says.
fn Play.is_before(self, a: Hold, b: Hold) -> Bool {
  a.until + @walk(a.off_in, b.on_in) <= b.from
    or @rows[a.actor].any(bar => a.until <= bar.enters and bar.exits <= b.from)
}
