// Short ways to write the tests' data. Most of it is in March 2027, whose Sundays are the 7th,
// 14th, 21st and 28th.
import random { Rng }
import time { Date, TimeOfDay }
import ./book { Parish }
import ./calendar { Mass, Schedule, Slot, Weekday }
import ./policy { FamilyLimit, Policy, Sharing }
import ./request { Family, Request, Terms, Timing }

pub fn pick<T: Copy>(edit rng: Rng, choices: [T]) -> T { choices[rng.below(choices.size)] }

pub fn date(text: Str) -> Date { Date.parse(text) else panic("a test's date is valid") }

pub fn march(day: Int) -> Date { Date.of(2027, 3, day) else panic("March has that day") }

pub fn oclock(hour: Int) -> TimeOfDay { TimeOfDay.of(hour, 0, 0) else panic("a day has that hour") }

pub fn slot(day: Int, hour: Int = 8) -> Slot { Slot { date: march(day), time: oclock(hour) } }

pub fn mass(day: Int, hour: Int = 8) -> Mass { Mass { slot: slot(day, hour) } }

pub fn popular(day: Int, hour: Int = 10) -> Mass { Mass { ..mass(day, hour), is_popular: true } }

pub fn asks(family: Str, day: Int, timing: Timing = :fixed) -> Terms {
  Terms { family: Family(family), received: date("2027-01-01"), date: march(day), timing }
}

pub fn sharer(terms: Terms) -> Terms { Terms { ..terms, may_share: true } }

// Each family gets one popular Mass a month, and no Mass is shared.
pub fn strict() -> Policy {
  Policy { family_limit: FamilyLimit { popular_masses: 1, per: :month } }
}

pub fn sharing(max_intentions: Int, days: [Weekday] = Weekday.all) -> Policy {
  Policy { ..strict(), sharing: Sharing { max_intentions, days: copy days } }
}

pub fn in_march(masses: [Mass]) -> Schedule { Schedule { through: march(31), masses: copy masses } }

// The requests are numbered from 1.
pub fn parish_of(masses: [Mass], requests: [Terms], policy: Policy = strict()) -> Parish {
  Parish {
    schedule: in_march(masses),
    policy,
    requests: List<Request>.filled_by(requests.size, at => Request {
      id: "{at + 1}",
      donor: "Donor {at + 1}",
      intention: "Intention {at + 1}",
      terms: requests[at],
    }),
  }
}
