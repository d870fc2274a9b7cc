// The parish.json of a test. A test names only what is special about its parish, as in
// `Settings { per: "year" }`. These types are apart from parish_file's, so that a slip in one of
// that module's field names can't change both.
import json { Json }

pub data Weekly {
  days: List<Text>,
  time: Text,
  place: Text? = none,
  popular: Bool? = none,
  reserved_for: Text? = none,
}

pub data Special { date: Text, time: Text, popular: Bool? = none, reserved_for: Text? = none }
pub data Canceled { date: Text }
pub data Sharing { max_intentions: Int, days: List<Text> }

pub const three_weekdays = Weekly { days: ["monday", "wednesday", "friday"], time: "08:00" }

pub const every_weekday = Weekly {
  days: ["monday", "tuesday", "wednesday", "thursday", "friday"],
  time: "08:00",
}

pub const popular_sunday = Weekly { days: ["sunday"], time: "10:00", popular: true }

// March and April 2027, in which a family may have one popular Mass a month and no Mass is shared.
pub data Settings {
  from: Text = "2027-03-01",
  through: Text = "2027-04-30",
  weekly: List<Weekly> = [three_weekdays, popular_sunday],
  special: List<Special>? = none,
  canceled: List<Canceled>? = none,
  popular_masses: Int = 1,
  per: Text = "month",
  exceptions: Map<Text, Int>? = none,
  sharing: Sharing? = none,
}

// A Mass on Wednesdays, which may be shared, and a popular one on Sundays, through June.
pub const half_year = Settings {
  from: "2027-01-01",
  through: "2027-06-30",
  weekly: [Weekly { days: ["wednesday"], time: "08:00" }, popular_sunday],
  popular_masses: 2,
  per: "year",
  sharing: Sharing { max_intentions: 3, days: ["wednesday"] },
}

// The same parish, with all its weekly Masses at one church.
pub fn Settings.at(self, place: Str) -> Settings {
  Settings { ..self, weekly: @weekly.map(mass => Weekly { ..mass, place }) }
}

pub fn Settings.to_json(self) -> Text {
  json.encode(File {
    schedule: Schedule {
      from: @from,
      through: @through,
      weekly: @weekly,
      special: @special,
      canceled: @canceled,
    },
    policy: Policy {
      family_limit: Limit { popular_masses: @popular_masses, per: @per, exceptions: @exceptions },
      sharing: @sharing,
    },
  })
}

// A field that is none is left out of the file.
data File is Json { schedule: Schedule, policy: Policy }

data Schedule {
  from: Text,
  through: Text,
  weekly: List<Weekly>,
  special: List<Special>?,
  canceled: List<Canceled>?,
}

data Policy { family_limit: Limit, sharing: Sharing? }
data Limit { popular_masses: Int, per: Text, exceptions: Map<Text, Int>? }
