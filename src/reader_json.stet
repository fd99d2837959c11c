// The shapes that a scenario has in JSON. Their rules are tested as the file is decoded.
part of reader

type Name = Text
  where not it.chars.all(c => c.is_space() or unicode.is_default_ignorable(c)), "can't be blank",
    unicode.trim(it) == it, "can't start or end with a space",
    it.chars.all(c => not c.is_unsafe_to_print()), "can't have control characters"

type WholeMinute = time.TimeOfDay where it.second == 0 and it.ms == 0, "must be written as HH:MM"
type AtMost = Int where it >= 1
type HoldSeconds = u32 where it >= 1

data ScenarioFile is Json {
  shifts: List<ShiftEntry>,
  people: List<PersonEntry>,
  time_zone: Text?,
  network: Links = Links {},
  store_outages: List<OutageEntry> = [],
  seed: Int = 1,
  trading_seconds: u32 = 900,
  settling_seconds: u32 = 900,
  hold_seconds: HoldSeconds = 60,
}

data ShiftEntry {
  id: Name,
  date: time.Date,
  from: WholeMinute,
  to: WholeMinute,
  holder: Name,
  skills: List<Name> = [],
}

data PersonEntry {
  name: Name,
  skills: List<Name> = [],
  rest_minutes: u32,
  weekly_minutes: u32,
  offers: List<OfferEntry> = [],
  extra: ExtraEntry?,
  outages: List<OutageEntry> = [],
}

data OfferEntry {
  gives: Name,
  accepts: List<Name> = [],
  days: List<time.Date> = [],
  give_away: Bool = false,
  withdraw_seconds: u32?,
}
  where give_away or not (accepts.is_empty() and days.is_empty()),
    "accepts can't be empty without days or give_away"

data ExtraEntry { at_most: AtMost, accepts: List<Name> = [], days: List<time.Date> = [] }
  where not (accepts.is_empty() and days.is_empty()), "accepts can't be empty without days"

data OutageEntry { kind: OutageKind, from_seconds: u32, until_seconds: u32? }
  where not (until_seconds is some(end) and end <= from_seconds), "must end after it starts"
