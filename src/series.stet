// A request for a Mass every week, month or year. It becomes one request for each Mass before the
// book is planned, so the planner knows nothing of a series.
import time { Date }
import ./book { Book }
import ./request { InSeries, MassCount, Offering, Request, Terms }

// A Mass may move by less than half of the shortest gap, so that two can't meet on one day.
pub table Repeats | max_move_days: Int {
  weekly          | 3
  monthly         | 13
  yearly          | 182
}

pub data Series { repeats: Repeats, masses: MassCount }

pub type Problem =
  | moves_too_far(id: Text, repeats: Repeats)
  | moves_too_many_weeks(id: Text, repeats: Repeats)
  | past_the_calendar(id: Text)

pub Problem is Shown {
  fn text(self) -> Text {
    match self {
      :moves_too_far(id, repeats) =>
        "request {id} is {repeats.name}, so may_move_days can't be above {repeats.max_move_days}"
      :moves_too_many_weeks(id, repeats) => {
        most = repeats.max_move_days / 7
        "request {id} is {repeats.name}, so may_move_weeks can't be above {most}"
      }
      :past_the_calendar(id) => "request {id} has masses that would run past the year 9999"
    }
  }
}

// The date that is this many weeks, months or years after the first.
fn Repeats.after(self, first: Date, steps: Size) -> Date? {
  match self {
    :weekly => first.plus_days(7 * steps)
    :monthly => first.plus_months(steps)
    :yearly => first.plus_months(12 * steps)
  }
}

// A request for each Mass, in order. `asked` is for the first, and has the whole offering.
pub fn Series.requests_for(self, asked: Request) -> List<Request> {
  claim fails
    == (asked.terms.days_to_move() > match @repeats {
      :weekly => 3
      :monthly => 13
      :yearly => 182
    } or @repeats.after(asked.terms.date, @masses - 1) is none)

  claim if succeeds {
    result.size == @masses and every at, request in result {
      request.id == name_at(asked.id, at) and @is_mass(at, asked, request)
    }
  }

  // The parts add up to the offering. They differ by a cent at most, and the larger come first.
  claim if succeeds {
    result.sum(request => request.offering.units) == asked.offering.units
      and every at, request in result {
        every earlier in result[..at] { 0 <= earlier.offering.units - request.offering.units <= 1 }
      }
  }

  if asked.terms.days_to_move() > @repeats.max_move_days {
    if asked.terms.timing is :whole_weeks(_) {
      fail Problem.moves_too_many_weeks(asked.id, @repeats)
    }

    fail Problem.moves_too_far(asked.id, @repeats)
  }

  var requests = List<Request>()
  spec cents = asked.offering.units
  for at in 0..@masses {
    invariant requests.sum(request => request.offering.units)
      == at * (cents / @masses) + min(at, cents % @masses)

    requests.push(Request {
      ..asked,
      id: name_at(asked.id, at),
      offering: @part_of(asked.offering, at),
      terms: @terms_at(asked.terms, at) else fail Problem.past_the_calendar(asked.id),
      in_series: InSeries {
        id: asked.id,
        number: at + 1,
        masses: @masses,
        offering: asked.offering,
      },
    })
  }

  requests
}

// Whether `request` asks for the Mass at this position of the series.
spec fn Series.is_mass(self, at: Int, asked: Request, request: Request) -> Bool {
  (first, terms) = (asked.terms, request.terms)
  request.donor == asked.donor
    and request.intention == asked.intention
    and request.in_series is some(series)
    and series.id == asked.id
    and series.number == at + 1
    and series.masses == @masses
    and series.offering == asked.offering
    and terms == Terms { ..first, date: terms.date, time: terms.time, promise: terms.promise }
    and is_after(terms.date, first.date, at, @repeats)
    and terms.time == (if at == 0 or @repeats is :weekly { first.time } else { none })
    and terms.promise == (if at == 0 { first.promise } else { none })
}

spec fn is_after(date: Date, first: Date, steps: Int, repeats: Repeats) -> Bool {
  has_its_day = date.day == min(first.day, time.days_in_month(date.year, date.month))
  match repeats {
    :weekly => date.day_number() == first.day_number() + 7 * steps
    :monthly => has_its_day and (date.year - first.year) * 12 + date.month - first.month == steps
    :yearly => has_its_day and date.year == first.year + steps and date.month == first.month
  }
}

fn name_at(id: Str, at: Size) -> Text {
  if at == 0 { id } else { "{id}/{at + 1}" }
}

// A promise that was made before the request became a series is for its first Mass alone.
fn Series.terms_at(self, first: Terms, at: Size) -> Terms? {
  if at == 0 { return first }
  Terms {
    ..first,
    date: try @repeats.after(first.date, at),
    time: if @repeats is :weekly { first.time } else { none },
    promise: none,
  }
}

fn Series.part_of(self, whole: Offering, at: Size) -> Offering {
  Offering.units(whole.units / @masses + Int(at < whole.units % @masses))
}

// In any book, a series' Masses are on different days and in order, whatever was promised to them.
// Its Masses `i` and `j` are the book's requests `a` and `b`.
pub proof fn masses_keep_apart(
  series: Series,
  asked: Request,
  i: Size,
  j: Size,
  book: Book,
  a: Size,
  b: Size,
) {
  require i < j < series.masses and a < book.outcomes.size and b < book.outcomes.size

  claim if series.requests_for(asked) returns masses
      and asks_as(book.parish.requests[a], masses[i])
      and asks_as(book.parish.requests[b], masses[j])
      and book.outcomes[a] is :placed(earlier)
      and book.outcomes[b] is :placed(later) {
    earlier.date.day_number() < later.date.day_number()
  }

  if series.requests_for(asked) returns masses {
    dates_keep_apart(
      series.repeats,
      asked.terms.date,
      masses[i].terms.date,
      i,
      masses[j].terms.date,
      j,
    )
  }
}

proof fn dates_keep_apart(repeats: Repeats, first: Date, a: Date, i: Int, b: Date, j: Int) {
  require 0 <= i < j and is_after(a, first, i, repeats) and is_after(b, first, j, repeats)

  claim b.day_number() - a.day_number() > 2 * repeats.max_move_days
}

pub spec fn asks_as(request: Request, other: Request) -> Bool {
  Terms { ..request.terms, promise: none } == Terms { ..other.terms, promise: none }
}

// Neither the length of a series nor its offering changes a Mass's name or terms. So a longer one
// still asks for each Mass that was promised, and the planner can't tell what was offered.
pub proof fn masses_stay_the_same(
  series: Series,
  masses: MassCount,
  asked: Request,
  offering: Offering,
) {
  claim if series.requests_for(asked) returns before
      and Series { ..series, masses }.requests_for(Request { ..asked, offering }) returns after {
    every at in 0..min(before.size, after.size) {
      after[at].id == before[at].id and after[at].terms == before[at].terms
    }
  }
}
