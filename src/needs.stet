// Finds when each actor needs a microphone, and every way that a pack could pass between needs.

import ./clock { Seconds }
import ./handover { Giving, Taking, Window }
import ./show { Show }

// A speaking appearance.
pub data Need {
  actor: Size,
  appearance: Size,
  enters: Seconds,
  exits: Seconds,
  previous: Size? = none,  // the same actor's, as a position in the list of needs
  next: Size? = none,
}

// A pack that's worn for one need could be swapped in time for another actor's.
pub data Link { from_need: Size, to_need: Size, window: Window }

// The needs are in order of entrance.
pub fn find(show: Show) -> List<Need> {
  var needs = List<Need>()
  for actor, row in show.actors {
    for appearance, bar in row.appearances {
      if bar.is_speaking {
        needs.push(Need { actor, appearance, enters: bar.enters, exits: bar.exits })
      }
    }
  }

  needs.sort_by(need => need.enters)
  var latest = Map<Size, Size>()
  for at in 0..needs.size {
    if latest.get(needs[at].actor) is some(previous) {
      needs[at].previous = previous
      needs[previous].next = at
    }

    latest[needs[at].actor] = at
  }

  needs
}

pub fn links(show: Show, needs: [Need]) -> List<Link> {
  takings = needs.map(need => breaks_before(show, needs, need))
  var found = List<Link>()
  for from_need, need in needs {
    for giving in breaks_after(show, needs, need) {
      for to_need in from_need + 1..needs.size {
        if needs[to_need].actor == need.actor { continue }

        for taking in takings[to_need] {
          window = handover.window(giving, taking, show.timing) else continue
          found.push(Link { from_need, to_need, window })
        }
      }
    }
  }

  found
}

// A pack can be worn through silent appearances, so any break until the actor's next need will do.
fn breaks_after(show: Show, needs: [Need], need: Need) -> List<Giving> {
  end = need.next.map(at => needs[at].appearance) else show.actors[need.actor].appearances.size
  List.filled_by(
    end - need.appearance,
    at => handover.break_after(show, need.actor, need.appearance + at),
  )
}

fn breaks_before(show: Show, needs: [Need], need: Need) -> List<Taking> {
  first = need.previous.map(at => needs[at].appearance + 1) else 0
  List.filled_by(
    need.appearance + 1 - first,
    at => handover.break_before(show, need.actor, first + at),
  )
}
