// These tests run the real main on a simulated machine.
import server/scenarios { CommandResult, run_command, write_file }
import ./runs { Offer, Person, Shift, Shop, refused }

const circle: Str = embed "../examples/circle.json"
const stormy: Str = embed "../examples/stormy.json"
const stormy_report: Str = embed "../test/stormy.out"

fn with_tool(scene: fn()) {
  scenarios.run(main, autostart: false, files: [("circle", circle), ("stormy", stormy)], scene)
}

test "three people who can't swap in pairs trade in a circle" with scenarios {
  expected = """
    Roster
      2027-01-11  09:00-17:00  mon  cy   from ann, in ann#1
      2027-01-12  09:00-17:00  tue  ann  from bo, in ann#1
      2027-01-13  22:00-06:00  wed  bo   from cy, in ann#1

    Trades: 1 completed, 0 collided, 0 expired
      ann#1 completed at 12.0s
        ann: mon for tue
        bo: tue for wed
        cy: wed for mon

    """
  with_tool(() => {
    expect run_command("circle") == CommandResult { stdout: expected }
  })
}

test "overlapping circles collide, and one with a crashed phone expires" with scenarios {
  with_tool(() => {
    expect run_command("stormy") == CommandResult { stdout: stormy_report }
    expect run_command("stormy --seed 2").stdout.contains("ann#1 completed")
  })
}

test "a person can't be listed twice by way of a stray space" with scenarios {
  source = """
    \{"shifts": [
      \{"id": "mon", "date": "2027-01-11", "from": "09:00", "to": "17:00", "holder": "ann"},
      \{"id": "mon2", "date": "2027-01-11", "from": "10:00", "to": "18:00", "holder": "bo "},
      \{"id": "tue", "date": "2027-01-12", "from": "09:00", "to": "17:00", "holder": "bo"}],
     "people": [
      \{"name": "ann", "rest_minutes": 660, "weekly_minutes": 2400,
       "offers": [\{"gives": "mon", "accepts": ["tue"]}]},
      \{"name": "bo", "rest_minutes": 660, "weekly_minutes": 2400,
       "offers": [\{"gives": "tue", "accepts": ["mon"]}]},
      \{"name": "bo ", "rest_minutes": 660, "weekly_minutes": 2400, "offers": []}]}
    """
  with_tool(() => {
    expect run_command("-", input: source)
      == refused(`"shifts[1].holder": can't start or end with a space`)
  })
}

test "an empty shop has an empty roster" with scenarios {
  with_tool(() => {
    expect run_command("-", input: `{"shifts": [], "people": []}`).stdout
      == "Roster\n\nTrades: 0 completed, 0 collided, 0 expired\n"
  })
}

test "the help goes to standard output" with scenarios {
  expected = """
    usage: shift-swaps [options] SCENARIO
    Simulates staff phones that trade shifts in circles and chains, and prints the new roster.
      SCENARIO  the scenario, as JSON, or - for standard input
      --seed N  use this seed in place of the scenario's
      -h, --help

    """
  with_tool(() => {
    for option in ["--help", "-h"] {
      expect run_command(option) == CommandResult { stdout: expected }
    }
  })
}

test "bad input exits with 2" with scenarios {
  with_tool(() => {
    expect run_command("x")
      == CommandResult { exit_code: 2, stderr: "shift-swaps: \"x\": no such file or folder\n" }
    expect run_command("-", input: circle.replace(`["wed"]`, `["thu"]`))
      == CommandResult { exit_code: 2, stderr: "shift-swaps: there's no shift called thu\n" }
    no_room = `"name": "bo", "extra": {"at_most": 0, "accepts": ["mon"]},`
    expect run_command("-", input: circle.replace(`"name": "bo",`, no_room))
      == refused(`"people[1].extra.at_most": must be at least 1`)
    expect run_command("circle --seed soon").exit_code == 2
  })
}

test "a bad withdraw_seconds is refused with exit 2" with scenarios {
  source = circle.replace(`"gives": "mon",`, `"gives": "mon", "withdraw_seconds": -1,`)
  with_tool(() => {
    refused = run_command("-", input: source)
    expect refused.exit_code == 2 and refused.stdout.is_empty()
    expect refused.stderr.contains("withdraw_seconds")
  })
}

test "a shift can't end at 24:00" with scenarios {
  shop = Shop {
    shifts: [Shift { id: "eve", date: "2027-01-12", from: "16:00", to: "24:00", holder: "bo" }],
    people: [Person { name: "bo" }],
  }

  ended = shop.run()
  expect ended.exit_code == 2 and ended.stdout.is_empty() and ended.stderr.contains("shifts[0].to")
}

test "--seed takes the place of the scenario's seed" with scenarios {
  shop = Shop {
    seed: 7,
    shifts: [
      Shift { id: "mon", date: "2027-01-11", holder: "ann" },
      Shift { id: "tue", date: "2027-01-12", holder: "bo" },
      Shift { id: "wed", date: "2027-01-13", holder: "cy" },
      Shift { id: "thu", date: "2027-01-14", holder: "dee" },
    ],
    people: [
      Person { name: "ann", offers: [Offer { gives: "mon", accepts: ["wed"] }] },
      Person { name: "bo", offers: [Offer { gives: "tue", accepts: ["thu"] }] },
      Person { name: "cy", offers: [Offer { gives: "wed", accepts: ["tue"] }] },
      Person { name: "dee", offers: [Offer { gives: "thu", accepts: ["mon"] }] },
    ],
  }

  expected = """
    Roster
      2027-01-11  09:00-17:00  mon  dee  from ann, in ann#1
      2027-01-12  09:00-17:00  tue  cy   from bo, in ann#1
      2027-01-13  09:00-17:00  wed  ann  from cy, in ann#1
      2027-01-14  09:00-17:00  thu  bo   from dee, in ann#1

    Trades: 1 completed, 0 collided, 0 expired
      ann#1 completed at 8.8s
        ann: mon for wed
        cy: wed for tue
        bo: tue for thu
        dee: thu for mon

    """
  with_tool(() => {
    write_file("shop.json", shop.to_json())
    expect run_command("shop.json --seed 2") == CommandResult { stdout: expected }
  })
}
