// The pastor's policies.
import time { Date }
import ./calendar { Mass, Weekday, weekday_of }
import ./request { Family }

// Periods follow the civil calendar, so a quarter begins in January, April, July or October.
pub table Period | months: Int {
  month          | 1
  quarter        | 3
  year           | 12
}

// How many intentions one family may have at the popular Masses of each period.
pub data FamilyLimit { popular_masses: Size, per: Period, exceptions: Map<Family, Size> = Map() }

pub type GroupSize = Int where it >= 1

// On these days of the week, one Mass may be offered for several intentions.
pub data Sharing { max_intentions: GroupSize, days: List<Weekday> }

pub data Policy { family_limit: FamilyLimit, sharing: Sharing? = none }

// Two dates have the same number if they are in the same period.
pub fn Period.number_of(self, date: Date) -> Int { (date.year * 12 + date.month - 1) / @months }

// The family limit is stated through `number_of`, so this holds it to the civil calendar.
pub proof fn periods_follow_the_calendar(per: Period, a: Date, b: Date) {
  claim (per.number_of(a) == per.number_of(b))
    == (a.year == b.year and match per {
      :month => a.month == b.month
      :quarter => [4, 7, 10].all(first => (a.month < first) == (b.month < first))
      :year => true
    })
}

pub fn FamilyLimit.share_of(self, family: Family) -> Size {
  claim every named, share in @exceptions {
    if named == family { result == share }
  }

  claim if not @exceptions.has(family) { result == @popular_masses }

  @exceptions.get(family) else @popular_masses
}

// How many requests a Mass can take.
pub fn Policy.capacity(self, mass: Mass) -> Int {
  claim (result == 0) == (mass.reserved_for is not none) and result >= 0
  claim if result > 1 {
    @sharing is some(sharing)
      and result == sharing.max_intentions
      and sharing.days.has(weekday_of(mass.slot.date))
  }

  // The sharing that the pastor allows is never withheld.
  claim if @sharing is some(sharing) and sharing.days.has(weekday_of(mass.slot.date)) {
    mass.reserved_for is not none or result == sharing.max_intentions
  }

  if mass.reserved_for is not none { return 0 }
  sharing = @sharing else return 1
  if sharing.days.has(weekday_of(mass.slot.date)) { sharing.max_intentions } else { 1 }
}
