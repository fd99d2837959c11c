# Shift Swaps in Circles

Shop assistants often can't swap shifts in pairs, although three or four of them could trade in a
circle. This command simulates their phones finding such trades, and a store node recording them, on
a network that can delay or lose messages and with nodes that can crash. You give it a roster and
everyone's offers. It prints the new roster, what became of each trade, and what stands in the way
of each offer that's left.

There are two kinds of trade, and each has two to four members. In a *circle*, every member gives
one shift and takes one. In a *chain*, the first member gives a shift away and takes none, the last
picks one up and gives none, and anyone in between gives one and takes one.

## A first run
The input is called a scenario. This one is examples/circle.json. Here ann would give up mon for
tue, bo would give up tue for wed, and cy would give up wed for mon, so no two of them can swap.

```json
{
  "shifts": [
    {"id": "mon", "date": "2027-01-11", "from": "09:00", "to": "17:00", "holder": "ann"},
    {"id": "tue", "date": "2027-01-12", "from": "09:00", "to": "17:00", "holder": "bo", "skills": ["till"]},
    {"id": "wed", "date": "2027-01-13", "from": "22:00", "to": "06:00", "holder": "cy"}
  ],
  "people": [
    {"name": "ann", "skills": ["till"], "rest_minutes": 660, "weekly_minutes": 2400,
     "offers": [{"gives": "mon", "accepts": ["tue"]}]},
    {"name": "bo", "skills": ["till"], "rest_minutes": 660, "weekly_minutes": 2400,
     "offers": [{"gives": "tue", "accepts": ["wed"]}]},
    {"name": "cy", "rest_minutes": 660, "weekly_minutes": 1200,
     "offers": [{"gives": "wed", "accepts": ["mon"]}]}
  ]
}
```

Build the program and run it from the top of the project:

```sh
stet build
tmp/main examples/circle.json
```

It prints this report:

```text
Roster
  2027-01-11  09:00-17:00  mon  cy   from ann, in ann#1
  2027-01-12  09:00-17:00  tue  ann  from bo, in ann#1
  2027-01-13  22:00-06:00  wed  bo   from cy, in ann#1

Trades: 1 completed, 0 collided, 0 expired
  ann#1 completed at 12.0s
    ann: mon for tue
    bo: tue for wed
    cy: wed for mon
```

The roster shows who holds each shift now, and who had it before. `ann#1` is the first trade that
ann's phone proposed, and it was completed 12 simulated seconds into the run. The line
`ann: mon for tue` means that ann gave mon and took tue.

A scenario and a seed always give the same report, and `--seed N` replaces the scenario's seed. The
command exits with 2 for bad input, with 3 if its output was lost, and otherwise with 0.

## Writing a scenario
A scenario is a JSON file. To read it from standard input, give `-` as the file's name. A field can
be left out if this table gives its default in parentheses.

| Field | What it holds |
|-|-|
| `shifts` | Each has an `id`, a `date`, `from` and `to` as HH:MM, a `holder`, and the `skills` it needs (none) |
| `people` | Each has a `name`, `rest_minutes` between shifts, at most `weekly_minutes`, `skills` (none), `offers` (none), `extra` (none) and their phone's `outages` (none) |
| an offer | The shift that it `gives`, the shifts that it `accepts` for it (none), the `days` on which any colleague's shift will do (none), whether its owner would also `give_away` the shift for nothing (false), and `withdraw_seconds`, when they take the offer back (never) |
| an `extra` | The shifts that the person would pick up without giving one, as `accepts` (none) and `days` (none), and how many `at_most` in the whole run, which is at least 1. Swaps don't count toward that |
| an outage | Its `kind`, which is `offline` or `crash`, `from_seconds`, and `until_seconds` (never) |
| `time_zone` | The shop's zone, as an IANA name such as `Europe/London` (none) |
| `store_outages` | The store's outages (none) |
| `network` | `min_delay_ms` (20), `max_delay_ms` (500), `loss_percent` (0) and `duplicate_percent` (0) |
| `trading_seconds` | How long the phones look for trades (900) |
| `settling_seconds` | How long the run then goes on, for pending trades to end (900) |
| `hold_seconds` | How long the store waits for all of a trade's members to reserve (60) |
| `seed` | Decides the delays, the losses and who talks to whom (1) |

### Dates and times
A shift whose `to` is at or before its `from` ends on the next day. **Write a shift that ends at
midnight with `"to": "00:00"`,** since `24:00` is refused.

Dates and times are written and printed as the shop's clock shows them. Weeks start on Monday at
00:00 by that clock, and a shift that runs into Monday counts partly in each week. Rest and weekly
minutes count the time that really passes, so in London 22:00 to 06:00 lasts 420 minutes from
2027-03-27, and 540 from 2027-10-30.
- A time that the clock shows twice means the first of the two.
- A scenario is refused if its zone is unknown, or a shift starts or ends at a time that's skipped.
- A zone's name has to have a slash, unless it's `UTC`. One such as `GMT` or `EST` is refused, since
  nobody can tell which place it means.
- The clocks of `UTC` and the `Etc/` zones never change, and nor do they without `time_zone`. So a
  shop whose clocks do change needs to give its place, such as `Europe/London`.
- The machine's own zone never matters. The zones are built into the program, so if a country
  changes its rules, it has to be rebuilt with a newer Stet.

### Offers and withdrawals
List the shifts in `accepts` with the best first. The shifts of `days` come after them, in the order
of `days` and then of `shifts`, and a repeat counts once. An offer or an `extra` has to list a shift
or a day, unless it's a give-away.

`withdraw_seconds` is in whole seconds from the start of the run, like an outage's `from_seconds`.
From that moment the whole offer is off, with its `days` and its give-away, even if the phone is
offline or crashed. The person's other offers and their `extra` stand. It does nothing if the shift
has already changed hands, or at or after the end of the run, which includes `settling_seconds`.

Colleagues only find out as offers are passed along, and if they ask for the shift meanwhile, their
trade collides. So does a trade that the phone has already reserved the shift for, once the phone
has asked the store to call it off. **If the store completes that trade first, it stands.** It can
only do so if the phone told it before the withdrawal that the shift was reserved.

### Outages
A node that's offline keeps working, and one that has crashed doesn't. Messages to or from either
are lost.

### Names
A person's name, a shift's id or a skill can't start or end with white space of any kind. Spaces
inside one are fine, and otherwise they're compared exactly as they're written.

**Names that look alike are still different names.** "bo" with a zero-width space in it or after it
is another person, and so is a name whose accent is encoded another way. Listing someone under both
could double-book them, so copy each name from one place.

## Reading a report
The other example, examples/stormy.json, has rival circles, crashes and a bad network:

```sh
tmp/main examples/stormy.json
```

**A trade collides** if one of its members refuses it, and the report gives their reason. In that
example, ann's circle loses to a rival. If you add `--seed 2`, it wins instead.

    ann#1 collided at 17.6s: cy had reserved wed-late for cy#1
      ann: mon-early for tue-early
      bo: tue-early for wed-late
      cy: wed-late for mon-early

**A trade expires** if the store doesn't hear from every member in the hold time. The report says
whom the store was waiting for, when the hold time began and ended, and which of the store and the
members were offline or crashed for any part of it:

    bo#1 expired at 100.0s: the store didn't hear from fay between 36.5s and 96.5s; down in that time: fay

The remaining lines in this section come from other scenarios.

**A chain** is printed from the person who gives a shift away to the one who picks one up:

    ann#1 completed at 451.4s
      ann: gives away mon
      bo: tue for mon
      cy: picks up tue

**An offer that's left** gets a line for each shift that it lists, and then for each other shift
that a colleague offered on its days. A give-away also gets a line for each person whose `extra`
covers it.

**A withdrawn offer** gets just one line, and under colleagues' offers its shift counts as not
offered:

    bo keeps tue
      withdrawn at 6.0s

A trade that the withdrawal stopped is listed as a collision:

    ann#1 collided at 6.4s: bo had withdrawn the offer of tue

If the trade was completed all the same, a member who withdrew at or before that moment has a note
on their line:

    ann: mon for tue; withdrawn too late, at 7.0s

**The store's roster is the one that counts.** A trade that's undecided when the run ends is listed,
but has no effect. A completed one stands even if a member's phone never hears of it, and the report
lists that phone under "Phones that are behind".

## The rules that the nodes follow
1. Every 5 seconds, a phone passes all the offers that it has heard of to a random colleague. It
   advertises only the replacements and extra shifts that its owner could take just then, and which
   of their shifts they'd give away.
2. The member of a trade who's listed first in the scenario proposes it. Their phone takes its
   offered shifts in the order of `shifts`, and then its extras. For each, it picks the shortest
   circle that it has heard of and that still fits, and then the best replacements, its owner's
   first. If there's no circle, and half of `trading_seconds` has passed, it picks a chain in the
   same way. The members reserve their parts one after another, in the order that they're listed.
   Each checks skills, rest, minutes and `at_most` against the worst way that their other pending
   trades could end, saves the reservation, and tells the store.
3. The store completes a trade in one step, when it has heard from every member. A trade collides if
   a member refuses it, and expires if the hold time runs out. That time starts when the store first
   hears of a reservation for the trade, and starts again if the store crashes.
4. A phone never drops a reservation by itself. It reminds the store until it hears the outcome.
5. Once an offer is withdrawn, its phone doesn't advertise it, propose with it or reserve its shift.
   If the shift is already reserved, then in place of each reminder the phone asks the store to call
   that trade off, which counts as refusing it. The shift stays reserved until it hears the outcome.

## What's proved and what's only tested
A rule that's *proved* has been checked by Stet's prover for every scenario that the program
accepts. A rule that's *only tested* has been tried on examples or on generated shops.

### In short
However messages are lost or delayed, and whichever nodes crash, it's proved that:
- Every shift has exactly one person, and a trade happens wholly or not at all.
- Nobody loses a shift that they didn't offer, gets one that they didn't accept, or picks up more
  extra shifts than they said they would.
- No trade gives anyone a shift that they lack the skills for, that cuts into their rest or that
  takes them over their weekly minutes.
- Once an offer is withdrawn, its shift can only go in a trade that had already reserved it.

It's only tested that the phones find the trades that are possible, that a phone catches up after an
outage, and that the printed report matches what happened. The proofs are about this simulation, and
not about real phones or a real network.

### What's proved, in full
Read these lists together with the limits that follow them.

Once a scenario's JSON has been decoded, it's read faithfully:
- Each shift has the times, skills and holder that were written, and each person has the skills and
  limits that were written, including `at_most`.
- Nobody is taken to accept a shift or a day that they didn't list for that offer or in their
  `extra`, or to give away a shift that they didn't say they would.
- The withdrawals are just those that were written, each with its shift and its time.
- A shift really starts and ends when the shop's clock first shows its times. If it runs into
  Monday, it's divided where the clock first gets there. Rest and minutes are measured between those
  moments.

The nodes together keep these rules, even if messages are lost, repeated or delayed for any time,
and any node crashes or stays down for good:
- Every shift has exactly one holder. The store's roster is the starting one with the whole of each
  completed circle or chain, and no other change. A recorded outcome never changes.
- Each phone shows just the shifts that the store gives its owner, apart from completed trades that
  it still holds a reservation for.
- In the store's final roster, each of a person's new shifts either replaces one that they offered
  and is one that they accepted for it, or is covered by their `extra`. No more than `at_most` are
  of the second kind. Each needs no skill that they lack, and has rest around it. They've lost a
  shift with no replacement only if it was a give-away. No week has gained minutes and ended up over
  their limit. That holds even if their phone is behind.
- Once someone has withdrawn an offer, their phone never reserves that shift again, even after a
  crash. Nor does it tell the store that it has reserved it, or ask a colleague to join a trade for
  it. Only a trade that it had already reserved the shift for can still take it.
- A trade is completed only if each member still holds the shift that they're giving.

The store keeps these rules at each step:
- It completes a trade just when every member has told it, before the deadline, that they've
  reserved, and it hasn't lost that in a crash. All of that trade's shifts then move together.
- It never announces an outcome that it hasn't recorded.
- It records a collision only on a member's refusal, with that member's name and reason.
- A trade's deadline is one hold time after the store first hears of a reservation for it, and only
  the store's crash puts that off. Each tick expires just the trades whose deadline has come, and
  records that deadline and a member whom the store was still waiting for.
- A member who asks about a trade that has ended is told how.

A phone keeps these rules at each step:
- It checks a swap or a pick-up against the shift's published times and skills, and against every
  way that its pending trades could end. That check never panics. If a shift is on offer, and
  neither withdrawn nor reserved, it refuses a swap for an accepted one only if the skills, rest or
  minutes could be broken. It refuses a covered pick-up only if they or `at_most` could be.
- The reason that it gives for a refusal is true at that moment, including the skill, shift, week or
  rival trades that it names. It refuses only in its owner's name, and a trade that it has reserved
  only if that shift has since been withdrawn.
- It answers each request to reserve, unless it has already reserved or heard the outcome. It tells
  the store that it has reserved only when it has, for the very part that the trade names. Each
  reminder covers all of its reservations, and asks to call off just those of withdrawn shifts.
- Hearing a trade's outcome always ends that reservation, as the outcome says, and nothing else
  does. The phone never reserves for that trade again, even after a crash.

Two things are proved of the output. Given a hold time, the report finds the store and every member
that was down for any of it, and nobody else. If the report or the help can't be written, the
command exits with 3.

### Where the proofs stop
- They start from the decoded JSON and end at the nodes' final state, apart from those two things.
- They don't say that anything is ever traded, or that a run ends without a panic.
- They assume that no message is forged or corrupted.
- Saving is simulated. A crash comes between two steps, and keeps all that was saved.
- With a `time_zone`, they take the zone's rules as given, and cover the years 1 to 9998.
- The two rules about when and why a phone refuses rely on it finding the offered shift among its
  owner's, which isn't proved. If it missed one, it would wrongly refuse the trade, as if the shift
  had gone.

### What's only tested
These are tested in generated shops with crashes, lost nodes and messages that outlast the hold
time:
- A phone that can reach the store does catch up. Each step of that is proved, but not that the
  steps are taken.
- The printed report is true. Each line of it is compared with what the run's messages show,
  including who refused and why, who was silent or down, who withdrew too late, and why an offer
  stayed. That covers the hold time that an expiry is given, and the order of the names in it.
- Withdrawing a shift after it has changed hands leaves the whole report as it was.

These are tested on other generated shops, or on examples:
- Given enough time, circles and chains are found until none is left among the phones that are up.
  The default time may not be enough if many want the same trade, or if several phones are down,
  since offers are passed to those phones too.
- A phone proposes a circle before a chain, then the shortest trade, and then the best one. It
  proposes no chain in the first half of trading. It advertises just what its owner could take at
  that moment, and so no withdrawn offer. It finds an offered shift among its owner's.
- A withdrawal happens at its `withdraw_seconds`.
- A scenario's names, faults and settings are read as they're written, and none of its replacements,
  days or give-aways is dropped or put out of order.
- Shifts' dates and times are printed as they were written.
- A date falls on the right day of the week, and a day's shifts are all found.
- A zone is looked up by its name, or that name is refused. Its times are right in the years 0 and
  9999.
- The simulated network and the outages do what the scenario says.

## Size
These times were measured in January 2027, with the default `trading_seconds` and
`settling_seconds`. A slow or busy machine can take twice as long, or more.

| The shop | People | Time | Memory |
|-|-|-|-|
| Each person has 16 shifts, a third of which are offered for 30 others, on a bad network | 200 | 0.3 s | 20 MB |
| The same | 2,000 | 20 s | 170 MB |
| The same, but each offer accepts three shifts and three days, half are give-aways, and 30% of people would pick up shifts on five days | 200 | 0.7 s | 30 MB |
| The same | 1,000 | 20 s | 420 MB |
| Everyone would pick up shifts on any day of a 26-week roster, and nothing is offered | 200 | 0.7 s | 130 MB |
| The same, but most of them compete for ten give-aways | 200 | 2 s | 500 MB |
| The same again, but no two shifts on a day have the same times | 200 | 9 s | 500 MB |
| Each person has one shift, and accepts those of all who are listed after them | 250 | 12 s | 110 MB |
| The same | 500 | 2 min | 110 MB |

Long lists of replacements that never close a circle cost the most, as in the last two rows, since
every phone searches them again every 5 seconds. A day counts as a list of all its shifts. Every
5-second tick is simulated, even when there's nothing left to do, so a run's time also grows with
`trading_seconds` and `settling_seconds`.

## Finding your way around the code
The modules are in src/. NOTES.md has the rules that must always hold, and the finer ones that this
page leaves out.

| Modules | What they do |
|-|-|
| main, reader, shop_clock | They turn the JSON file into a `Scenario`, and its written times into real ones. |
| scenario, rota, trade, messages | They define the data that the other modules share. |
| phone, diary, wishes, board | They hold a phone's rules: its steps, its owner's shifts, what its owner accepts, and the search for trades. |
| store | It holds the store's rules. |
| nodes, agreement | They put the phones and the store together, and prove that they agree. |
| simulation, network | They drive the nodes on a simulated clock and network. |
| report | It puts the end of a run into words. |

A file such as phone_spec.stet defines the terms that its module's claims use, and none of it runs.

A module's tests are in the .tests file beside it. Whole runs are tested by topic, in chains,
clock_changes, expiries, limits, outages, preferences, time_zones and withdrawals, and they all
write their shops with the records in runs.tests. The shops that are generated for the simulation's
tests come from shops.tests, and audit.tests checks their reports. The scripts in test/ run the
built program. To check a change, run these:

```sh
stet prove --thorough
stet test --thorough --scripts
```
