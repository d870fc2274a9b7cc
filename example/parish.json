{
  "schedule": {
    "from": "2027-03-01",
    "through": "2027-04-30",
    "weekly": [
      {"days": ["monday", "wednesday", "friday"], "time": "08:00"},
      {"days": ["saturday"], "time": "17:00", "popular": true},
      {"days": ["sunday"], "time": "08:00", "reserved_for": "The people of the parish"},
      {"days": ["sunday"], "time": "10:00", "popular": true}
    ],
    "canceled": [{"date": "2027-03-26"}, {"date": "2027-03-27"}],
    "special": [{"date": "2027-03-27", "time": "20:00", "popular": true}]
  },
  "policy": {
    "family_limit": {"popular_masses": 1, "per": "month", "exceptions": {"Altar Society": 2}},
    "sharing": {"max_intentions": 3, "days": ["wednesday"]}
  }
}
