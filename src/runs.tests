// Short ways for tests to write a scenario as JSON, and get its report.
import ./report
import ./scenario
import ./simulation

// A shift in the week of Monday 2027-01-11.
pub fn shift(
  id: Str,
  day: Int,
  holder: Str,
  from: Str = "09:00",
  to: Str = "17:00",
  skill: Str = "",
) -> Text {
  """
    \{"id": "{id}", "date": "2027-01-{day}", "from": "{from}", "to": "{to}", "holder": "{holder}",
     "skills": [{if skill.is_empty() { "" } else { "\"{skill}\"" }}]}
    """
}

pub fn person(name: Str, fields: Str, weekly_minutes: Int = 2400) -> Text {
  "\{\"name\": \"{name}\", \"rest_minutes\": 660, \"weekly_minutes\": {weekly_minutes}, {fields}}"
}

pub const no_delay = `"network": {"min_delay_ms": 0, "max_delay_ms": 0},`

pub fn report_for(shifts: [Text], people: [Text], settings: Str = no_delay) -> Text {
  shop = scenario.parse(
    "\{{settings} \"shifts\": [{shifts.join(",")}], \"people\": [{people.join(",")}]}"
  )
  report.render(shop, simulation.run(shop))
}
