// The way for a test to write a scenario and run it. The records have the fields that README.md
// gives. They aren't the reader's own, so they can hold mistakes, and they notice a renamed field.
import json { Json }
import server/scenarios { CommandResult, run_command }
import ./main

// A setting that's none is left out, so that it gets the program's default.
pub data Shop {
  time_zone: Text? = none,
  network: Network? = none,
  store_outages: List<Outage> = [],
  trading_seconds: Int? = none,
  hold_seconds: Int? = none,
  seed: Int? = none,
  shifts: List<Shift>,
  people: List<Person>,
}

pub data Shift {
  id: Text,
  date: Text,
  from: Text = "09:00",
  to: Text = "17:00",
  holder: Text,
  skills: List<Text> = [],
}

pub data Person {
  name: Text,
  skills: List<Text> = [],
  rest_minutes: Int = 660,
  weekly_minutes: Int = 2400,
  offers: List<Offer> = [],
  extra: Extra? = none,
  outages: List<Outage> = [],
}

pub data Offer {
  gives: Text,
  accepts: List<Text> = [],
  days: List<Text> = [],
  give_away: Bool = false,
  withdraw_seconds: Int? = none,
}

pub data Extra { at_most: Int, accepts: List<Text> = [], days: List<Text> = [] }
pub data Outage { kind: Text, from_seconds: Int, until_seconds: Int? }

pub data Network {
  min_delay_ms: Int,
  max_delay_ms: Int,
  loss_percent: Int? = none,
  duplicate_percent: Int? = none,
}

Shop is Json { omits_defaults = true }
Offer is Json { omits_defaults = true }
Extra is Json { omits_defaults = true }

pub fn crash(from: Int, until: Int? = none) -> Outage {
  Outage { kind: "crash", from_seconds: from, until_seconds: until }
}

pub fn offline(from: Int, until: Int? = none) -> Outage {
  Outage { kind: "offline", from_seconds: from, until_seconds: until }
}

// A network on which every message takes this long.
pub fn delay_ms(ms: Int) -> Network { Network { min_delay_ms: ms, max_delay_ms: ms } }

pub fn Shop.from_json(source: [u8]) -> Shop { json.decode_strict<Shop>(source) }
pub fn Shop.to_json(self) -> Text { json.encode(self) }

pub fn Shop.person(self, name: Str) -> edit Person {
  @people.first_where(person => person.name == name) else panic("the shop has that person")
}

// Runs the real main on a simulated machine, with the shop as its standard input.
pub fn Shop.run(self) -> CommandResult {
  var ended = CommandResult {}
  scenarios.run(main.main, autostart: false, () => ended = run_command("-", input: @to_json()))
  ended
}

// What the command prints, for a shop that it has to accept.
pub fn Shop.report(self) -> Text {
  ended = @run()
  expect ended.exit_code == 0 and ended.stderr.is_empty()
  ended.stdout
}

// ann and bo would swap mon and tue. With no delay, ann proposes that at 6.4s.
pub fn swap_of_two() -> Shop {
  Shop {
    network: delay_ms(0),
    shifts: [
      Shift { id: "mon", date: "2027-01-11", holder: "ann" },
      Shift { id: "tue", date: "2027-01-12", holder: "bo" },
    ],
    people: [
      Person { name: "ann", offers: [Offer { gives: "mon", accepts: ["tue"] }] },
      Person { name: "bo", offers: [Offer { gives: "tue", accepts: ["mon"] }] },
    ],
  }
}

// ann, bo and cy would trade mon, tue and wed in a circle.
pub fn circle_of_three() -> Shop { Shop.from_json(circle_example) }

const circle_example: [u8] = embed "../examples/circle.json"

// How the command ends if it refuses a scenario.
pub fn refused(message: Str) -> CommandResult {
  CommandResult { exit_code: 2, stderr: "shift-swaps: {message}\n" }
}
