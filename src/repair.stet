// Finds a good draft that a crew can carry out, quickly, with no promise that it's the best.

import ./draft { Draft }
import ./needs { Link, Need }
import ./show { Crew, Show }
import ./timetable { Timetable }

// Books as many of a draft's swaps as fit, and drafts again from the links that are still possible.
// This ends, since a link that doesn't fit is dropped for good.
pub fn good_draft(show: Show, crew: Crew, needs: [Need], take links: List<Link>) -> Draft {
  var booked = Timetable(show, crew, needs)
  loop {
    possible = links.filter_map(link => booked.earliest(link))
    links = possible.map(timed => timed.link)
    candidate = draft.best(needs, possible, show.packs)
    wanted = candidate.all_links().sorted_by(link => link.window.latest)
    booked.keep((link, _) => wanted.has(link))

    var all_fit = true
    for link in wanted {
      if not booked.book(link) { all_fit = false }
    }

    if all_fit { return booked.apply_to(candidate) }
  }
}
