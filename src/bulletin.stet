// The listing of Masses and their intentions for the parish bulletin. It's public, so it names no
// donor and no offering.
import time { Date }
import ./book { Book }
import ./calendar { Mass, Slot }
import ./printed { intention_list, one_line }
import ./wording { clock, long_date }

pub data Listing { mass: Mass, intentions: List<Text> }

// The Masses from `first` to `last` inclusive, in order, for a website to lay out as it likes.
pub fn listings(book: Book, first: Date, last: Date) -> List<Listing> {
  // Each Mass of those dates is listed once.
  claim is_permutation(
    result.map(listing => listing.mass),
    book.parish.schedule.masses.filter(mass => first <= mass.slot.date <= last),
  )

  // Its intentions are those of the requests that were placed there, each once.
  claim every listing in result {
    listing.intentions == intentions_at(listing.mass.slot, book, book.outcomes.size)
  }

  var intentions = Map<Slot, List<Text>>()
  for i, request in book.parish.requests {
    invariant every slot: Slot {
      (intentions.get(slot) else []) == intentions_at(slot, book, i)
    }

    if book.outcomes[i] is :placed(slot) {
      intentions.get_or_insert(slot, []).push(request.intention)
    }
  }

  book.parish.schedule.masses
    .filter(mass => first <= mass.slot.date <= last)
    .sorted_by(mass => (mass.slot.date, mass.slot.time, mass.slot.unmarked().place))
    .map(mass => Listing { mass, intentions: intentions.get(mass.slot) else [] })
}

// The intentions that are placed at this Mass, among the first `count` requests.
pub spec fn intentions_at(slot: Slot, book: Book, count: Int) -> [Text] {
  range_list(0, count)
    .filter(at => book.outcomes.get(at) == :placed(slot))
    .map(at => book.parish.requests.get(at)?.intention else "")
}

fn Listing.line(self) -> Text {
  place = @mass.slot.printed_place().map(name => "[{name}] ") else ""
  offered_for = @mass.reserved_for else match @intentions.size {
    0 => "(open)"
    1 => @intentions[0]
    else => "Shared Mass: {intention_list(@intentions)}"
  }

  "  {clock(@mass.slot.time).pad_start(8)}  {one_line("{place}{offered_for}")}\n"
}

pub fn text(book: Book, first: Date, last: Date) -> Text {
  var days = List<Text>()
  for day in listings(book, first, last).chunks_by(listing => listing.mass.slot.date) {
    days.push("{long_date(day[0].mass.slot.date)}\n{day.map(listing => listing.line()).join("")}")
  }

  listed = if days.is_empty() {
    "No Masses are scheduled from {first} to {last}.\n"
  } else {
    days.join("\n")
  }

  end = book.parish.schedule.through
  if last <= end { return listed }
  "{listed}\nThe schedule ends on {end}, so later days aren't listed.\n"
}
