// A request for a Mass every week, month or year. It becomes one request for each Mass before the
// book is planned, so the planner knows nothing of a series.
import time { Date }
import ./request { InSeries, MassCount, Offering, Request, Terms }

// A Mass may move by less than half of the shortest gap, so that two can't meet on one day.
pub table Repeats | max_move_days: Int {
  weekly          | 3
  monthly         | 13
  yearly          | 182
}

pub data Series { repeats: Repeats, masses: MassCount }

pub type Problem = moves_too_far(id: Text, repeats: Repeats) | past_the_calendar(id: Text)

pub Problem is Shown {
  fn text(self) -> Text {
    match self {
      :moves_too_far(id, repeats) =>
        "request {id} is {repeats.name}, so may_move_days can't be above {repeats.max_move_days}"
      :past_the_calendar(id) => "request {id} has masses that would run past the year 9999"
    }
  }
}

// The date that is this many weeks, months or years after the first.
fn Repeats.after(self, first: Date, steps: Size) -> Date? {
  match self {
    :weekly => first.plus_days(7 * steps)
    :monthly => first.plus_months(steps)
    :yearly => first.plus_months(12 * steps)
  }
}

// A request for each Mass, in order. `asked` is for the first, and has the whole offering.
pub fn Series.requests_for(self, asked: Request) -> List<Request> {
  if asked.terms.days_to_move() > @repeats.max_move_days {
    fail Problem.moves_too_far(asked.id, @repeats)
  }

  var requests = List<Request>()
  for at in 0..@masses {
    requests.push(Request {
      ..asked,
      id: if at == 0 { asked.id } else { "{asked.id}/{at + 1}" },
      offering: @part_of(asked.offering, at),
      terms: @terms_at(asked.terms, at) else fail Problem.past_the_calendar(asked.id),
      in_series: InSeries {
        id: asked.id,
        number: at + 1,
        masses: @masses,
        offering: asked.offering,
      },
    })
  }

  requests
}

// A promise that was made before the request became a series is for its first Mass alone.
fn Series.terms_at(self, first: Terms, at: Size) -> Terms? {
  if at == 0 { return first }
  Terms {
    ..first,
    date: try @repeats.after(first.date, at),
    time: if @repeats is :weekly { first.time } else { none },
    promise: none,
  }
}

fn Series.part_of(self, whole: Offering, at: Size) -> Offering {
  Offering.units(whole.units / @masses + Int(at < whole.units % @masses))
}
