// The command itself: its arguments, its files and its exit codes.
import server/scenarios { CommandResult, run_command, write_file }
import ./runs { Extra, Offer, Person, Shift, Shop, circle_of_three, refused, swap_of_two }

const circle: Str = embed "../examples/circle.json"
const stormy: Str = embed "../examples/stormy.json"
const stormy_report: Str = embed "../test/stormy.out"
const readme: Str = embed "../README.md"

fn with_tool(scene: fn()) {
  scenarios.run(main, autostart: false, files: [("circle", circle), ("stormy", stormy)], scene)
}

test "three people who can't swap in pairs trade in a circle" with scenarios {
  expected = """
    Roster
      2027-01-11  09:00-17:00  mon  cy   from ann, in ann#1
      2027-01-12  09:00-17:00  tue  ann  from bo, in ann#1
      2027-01-13  22:00-06:00  wed  bo   from cy, in ann#1

    Trades: 1 completed, 0 collided, 0 expired
      ann#1 completed at 12.0s
        ann: mon for tue
        bo: tue for wed
        cy: wed for mon

    """
  with_tool(() => {
    expect run_command("circle") == CommandResult { stdout: expected }
  })
}

test "README.md's first run shows the whole scenario and its whole report" with scenarios {
  with_tool(() => {
    expect readme.contains("```json\n{circle}```")
    expect readme.contains("```text\n{run_command("circle").stdout}```")
  })
}

test "overlapping circles collide, and one with a crashed phone expires" with scenarios {
  with_tool(() => {
    expect run_command("stormy") == CommandResult { stdout: stormy_report }
    expect run_command("stormy --seed 2").stdout.contains("ann#1 completed")
  })
}

test "--seed takes the place of the scenario's seed" with scenarios {
  shop = Shop {
    seed: 7,
    shifts: [
      Shift { id: "mon", date: "2027-01-11", holder: "ann" },
      Shift { id: "tue", date: "2027-01-12", holder: "bo" },
      Shift { id: "wed", date: "2027-01-13", holder: "cy" },
      Shift { id: "thu", date: "2027-01-14", holder: "dee" },
    ],
    people: [
      Person { name: "ann", offers: [Offer { gives: "mon", accepts: ["wed"] }] },
      Person { name: "bo", offers: [Offer { gives: "tue", accepts: ["thu"] }] },
      Person { name: "cy", offers: [Offer { gives: "wed", accepts: ["tue"] }] },
      Person { name: "dee", offers: [Offer { gives: "thu", accepts: ["mon"] }] },
    ],
  }

  expected = """
    Roster
      2027-01-11  09:00-17:00  mon  dee  from ann, in ann#1
      2027-01-12  09:00-17:00  tue  cy   from bo, in ann#1
      2027-01-13  09:00-17:00  wed  ann  from cy, in ann#1
      2027-01-14  09:00-17:00  thu  bo   from dee, in ann#1

    Trades: 1 completed, 0 collided, 0 expired
      ann#1 completed at 8.8s
        ann: mon for wed
        cy: wed for tue
        bo: tue for thu
        dee: thu for mon

    """
  with_tool(() => {
    write_file("shop.json", shop.to_json())
    expect run_command("shop.json --seed 2") == CommandResult { stdout: expected }
  })
}

test "an empty shop has an empty roster" with scenarios {
  expect Shop { shifts: [], people: [] }.report()
    == "Roster\n\nTrades: 0 completed, 0 collided, 0 expired\n"
}

test "the help goes to standard output" with scenarios {
  expected = """
    usage: shift-swaps [options] SCENARIO
    Simulates staff phones that trade shifts in circles and chains, and prints the new roster.
      SCENARIO  the scenario, as JSON, or - for standard input
      --seed N  use this seed in place of the scenario's
      -h, --help

    """
  with_tool(() => {
    for option in ["--help", "-h"] {
      expect run_command(option) == CommandResult { stdout: expected }
    }
  })
}

test "a person can't be listed twice by way of a stray space" with scenarios {
  var shop = swap_of_two()
  shop.shifts.insert(1, Shift {
    id: "mon2",
    date: "2027-01-11",
    from: "10:00",
    to: "18:00",
    holder: "bo ",
  })

  shop.people.push(Person { name: "bo " })
  expect shop.run() == refused(`"shifts[1].holder": can't start or end with a space`)
}

test "a missing file or a bad option exits with 2" with scenarios {
  with_tool(() => {
    expect run_command("x") == refused(`"x": no such file or folder`)
    expect run_command("circle --seed soon").exit_code == 2
  })
}

test "an unknown shift is refused with exit 2" with scenarios {
  var shop = circle_of_three()
  shop.person("bo").offers[0].accepts = ["thu"]
  expect shop.run() == refused("there's no shift called thu")
}

test "an at_most of 0 is refused with exit 2" with scenarios {
  var shop = circle_of_three()
  shop.person("bo").extra = Extra { at_most: 0, accepts: ["mon"] }
  expect shop.run() == refused(`"people[1].extra.at_most": must be at least 1`)
}

test "a bad withdraw_seconds is refused with exit 2" with scenarios {
  var shop = circle_of_three()
  shop.person("ann").offers[0].withdraw_seconds = -1
  ended = shop.run()
  expect ended.exit_code == 2 and ended.stdout.is_empty()
  expect ended.stderr.contains("withdraw_seconds")
}

test "a shift can't end at 24:00" with scenarios {
  shop = Shop {
    shifts: [Shift { id: "eve", date: "2027-01-12", from: "16:00", to: "24:00", holder: "bo" }],
    people: [Person { name: "bo" }],
  }

  ended = shop.run()
  expect ended.exit_code == 2 and ended.stdout.is_empty() and ended.stderr.contains("shifts[0].to")
}
