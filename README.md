# Shift Swaps in Circles

Shop assistants who can't swap shifts in pairs can often trade in a circle. This command simulates
their phones finding circles of two to four people, or chains that pass a shift that's given away
on to someone who'd pick one up. A store node records the outcomes, on a network with delays, losses
and crashes. It prints the new roster, which trades completed, collided or expired, and what stands
in the way of each offer that's left.

    stet build
    tmp/main examples/circle.json             # three people, no faults
    tmp/main examples/stormy.json             # rival circles, crashes and a bad network
    tmp/main examples/stormy.json --seed 2    # the same shop, where the other circle wins

The second run's report includes:

    Trades: 2 completed, 1 collided, 1 expired
      ann#1 collided at 17.6s: cy had reserved wed-late for cy#1
        ann: mon-early for tue-early
        bo: tue-early for wed-late
        cy: wed-late for mon-early

Here `ann#1` is the first trade that ann's phone proposed, and ann would have given mon-early for
tue-early. A trade that expired says whom the store was waiting for, and which of the store and the
members were offline or crashed meanwhile:

    ann#1 expired at 75.0s: the store didn't hear from bo between 11.6s and 71.6s; down in that time: the store

A chain is printed from the person who gives a shift away to the one who picks one up:

    ann#1 completed at 451.4s
      ann: gives away mon
      bo: tue for mon
      cy: picks up tue

An offer that's left gets a line for each shift that it lists, and then for each other shift that a
colleague offered on its days. A give-away also gets one for each person whose `extra` covers it.
A withdrawn offer gets just one line, and under colleagues' offers its shift counts as not offered:

    bo keeps tue
      withdrawn at 6.0s

A scenario and a seed always give the same report. The command exits with 2 for bad input, with 3 if
its output was lost, and otherwise with 0.

## A scenario
It's a JSON file, or `-` for standard input. A field with a default may be left out.

| Field | What it holds |
|-|-|
| `shifts` | Each has an `id`, a `date`, `from` and `to` as HH:MM, a `holder`, and the `skills` it needs (none) |
| `people` | Each has a `name`, `rest_minutes` between shifts, at most `weekly_minutes`, `skills` (none), `offers` (none), `extra` (none) and their phone's `outages` (none) |
| an offer | The shift that it `gives`, the shifts that it `accepts` for it (none), the `days` on which any colleague's shift will do (none), whether its owner would also `give_away` the shift for nothing (false), and `withdraw_seconds`, when they take the offer back (never) |
| an `extra` | The shifts that the person would pick up without giving one, as `accepts` (none) and `days` (none), and how many `at_most` in the whole run, which is at least 1. Swaps don't count toward that |
| an outage | Its `kind`, which is `offline` or `crash`, `from_seconds`, and `until_seconds` (never) |
| `time_zone` | The shop's zone, as an IANA name such as `Europe/London` (none) |
| `store_outages` | The store's outages (none) |
| `network` | `min_delay_ms` (20), `max_delay_ms` (500), `loss_percent` (0) and `duplicate_percent` (0) |
| `trading_seconds` | How long the phones look for trades (900) |
| `settling_seconds` | How long the run then goes on, for pending trades to end (900) |
| `hold_seconds` | How long the store waits for all of a trade's members to reserve (60) |
| `seed` | Decides the delays, the losses and who talks to whom (1) |

`accepts` is best first. The shifts of `days` come after it, in the order of `days` and then of
`shifts`, and a repeat counts once. An offer or an `extra` has to list a shift or a day, unless it's
a give-away.

`withdraw_seconds` is in whole seconds from the start of the run, like an outage's `from_seconds`.
From that moment the whole offer is off, with its `days` and its give-away, even if the phone is
offline or crashed. The person's other offers and their `extra` stand. It does nothing if the shift
has already changed hands, or at or after the end of the run, which includes `settling_seconds`.
Colleagues only find out as offers are passed along, and if they ask for the shift meanwhile, their
trade collides. So does a trade that the phone has already reserved the shift for, once the phone
has asked the store to call it off:

    ann#1 collided at 6.4s: bo had withdrawn the offer of tue

**If the store completes that trade first, it stands.** It can only do so if the phone told it before
the withdrawal that the shift was reserved. A member who withdrew at or before the moment of
completion has that added to their line:

    ann: mon for tue; withdrawn too late, at 7.0s

A person's name, a shift's id or a skill can't start or end with white space of any kind. Spaces
inside one are fine, and otherwise they're compared exactly as they're written.

**Names that look alike are still different names.** "bo" with a zero-width space in it or after it
is another person, and so is a name whose accent is encoded another way. Listing someone under both
could double-book them, so copy each name from one place.

Dates and times are written and printed as the shop's clock shows them, and weeks start on Monday at
00:00 by that clock. Rest and weekly minutes count the time that really passes, so in London 22:00
to 06:00 lasts 420 minutes from 2027-03-27, and 540 from 2027-10-30.
- A time that the clock shows twice means the first of the two.
- A scenario is refused if its zone is unknown, or a shift starts or ends at a time that's skipped.
- A zone's name has to have a slash, unless it's `UTC`. One such as `GMT` or `EST` is refused, since
  nobody can tell which place it means.
- The clocks of `UTC` and the `Etc/` zones never change, and nor do they without `time_zone`. So a
  shop whose clocks do change needs to give its place, such as `Europe/London`.
- The machine's own zone never matters. The zones are built into the program, so if a country
  changes its rules, it has to be rebuilt with a newer Stet.

## The rules that the nodes follow
1. Every 5 seconds, a phone passes all the offers that it has heard of to a random colleague. It
   advertises only the replacements and extra shifts that its owner could take just then, and which
   of their shifts they'd give away.
2. The member of a trade who's listed first in the scenario proposes it. Their phone takes its
   offered shifts in the order of `shifts`, and then its extras. For each, it picks the shortest
   circle that it has heard of and that still fits, and then the best replacements, its owner's
   first. If there's no circle, and half of `trading_seconds` has passed, it picks a chain in the
   same way. The members reserve their parts one after another, in the order that they're listed.
   Each checks skills, rest, minutes and `at_most` against the worst way that their other pending
   trades could end, saves the reservation, and tells the store.
3. The store completes a trade in one step, when it has heard from every member. A trade *collides*
   if a member refuses it, and *expires* if the hold time runs out.
4. A phone never drops a reservation by itself. It reminds the store until it hears the outcome.
5. Once an offer is withdrawn, its phone doesn't advertise it, propose with it or reserve its shift.
   If the shift is already reserved, then in place of each reminder the phone asks the store to call
   that trade off, which counts as refusing it. The shift stays reserved until it hears the outcome.

In src/, phone, diary, wishes and board are the phone's rules, and store is the store's. The nodes
module puts them together, and agreement says what it means for them to agree. The network and
simulation modules drive them. The shop_clock module turns written times into real ones.

## What's proved
**Of reading a scenario,** once its JSON is decoded: each shift has the times, skills and holder
that were written, and each person the skills and limits, including `at_most`. Nobody is taken to
accept a shift or a day that they didn't list for that offer or in their `extra`, or to give away a
shift that they didn't say they would. The withdrawals are just those that were written, each with
its shift and its time. A shift really starts and ends when the shop's clock first shows its times,
and if it runs into Monday, it's divided where the clock first gets there. Rest and minutes below
are measured between those moments. With a `time_zone`, finding them is proved for the years 1 to
9998, given the zone's rules, and only tested for the years 0 and 9999.

**Of the nodes together,** for every scenario that's accepted. Messages may be lost, repeated or
delayed for any time, and any node may crash or stay down for good.
- Every shift has exactly one holder. The store's roster is the starting one with the whole of each
  completed circle or chain, and no other change. A recorded outcome never changes.
- Each phone shows just the shifts that the store gives its owner, apart from completed trades that
  it still holds a reservation for.
- In the store's final roster, each of a person's new shifts either replaces one that they offered
  and is one that they accepted for it, or is covered by their `extra`. No more than `at_most` are of
  the second kind. Each needs no skill that they lack, and has rest around it. They've lost a shift
  with no replacement only if it was a give-away. No week has gained minutes and ended up over their
  limit. That holds even if their phone is behind.
- Once someone has withdrawn an offer, their phone never reserves that shift again, even after a
  crash. Nor does it tell the store that it has reserved it, or ask a colleague to join a trade for
  it. Only a trade that it had already reserved the shift for can still take it. That the withdrawal
  happens at `withdraw_seconds` is only tested.
- A trade is completed only if each member still holds the shift that they're giving.

**Of the store's steps:**
- It completes a trade just when every member has told it, before the deadline, that they've
  reserved, and it hasn't lost that in a crash. All of that trade's shifts then move together.
- It never announces an outcome that it hasn't recorded.
- It records a collision only on a member's refusal, with that member's name and reason.
- A trade's deadline is one hold time after the store first hears of a reservation for it, and only
  the store's crash puts that off. Each tick expires just the trades whose deadline has come, and
  records that deadline and a member whom the store was still waiting for.
- A member who asks about a trade that has ended is told how.

**Of a phone's steps:**
- It checks a swap or a pick-up against the shift's published times and skills, and against every
  way that its pending trades could end. That check never panics. If a shift is on offer, and neither
  withdrawn nor reserved, it refuses a swap for an accepted one only if the skills, rest or minutes
  could be broken. It refuses a covered pick-up only if they or `at_most` could be.
- The reason that it gives for a refusal is true at that moment, including the skill, shift, week or
  rival trades that it names. It refuses only in its owner's name, and a trade that it has reserved
  only if that shift has since been withdrawn.
- Both of those rules rely on the phone finding the offered shift among its owner's, which is only
  tested. If it missed one, it would wrongly refuse the trade, as if the shift had gone.
- It answers each request to reserve, unless it has already reserved or heard the outcome. It tells
  the store that it has reserved only when it has, for the very part that the trade names. Each
  reminder covers all of its reservations, and asks to call off just those of withdrawn shifts.
- Hearing a trade's outcome always ends that reservation, as the outcome says, and nothing else does.
  The phone never reserves for that trade again, even after a crash.

**Of the report:** given a hold time, it finds the store and every member that was down for any of
it, and nobody else. That it's given the right times, and prints the names in order, is only tested.

**Of the command:** if the report or the help can't be written, it exits with 3.

**Where the other proofs stop.** They start from the decoded JSON and end at the nodes' final state,
so all that they cover of the report is who was down. They don't say that anything is ever traded,
or that a run ends without a panic. They assume that no message is forged or corrupted. Saving is
simulated: a crash comes between two steps, and keeps all that was saved.

**Only tested,** in generated shops with crashes, lost nodes and messages that outlast the hold time:
- That a phone which can reach the store does catch up. Each step of that is proved above, but not
  that the steps are taken.
- That the printed report is true. Each line of it is compared with what the run's messages show,
  including who refused and why, who was silent or down, who withdrew too late, and why an offer
  stayed. Shifts' dates and times are compared with the ones that were written.
- That withdrawing a shift after it has changed hands leaves the whole report as it was.

**Also only tested:**
- Given enough time, circles and chains are found until none is left among the phones that are up.
  The default time may not be enough if several phones are down, or many want the same trade.
- A phone proposes a circle before a chain, then the shortest trade, and then the best one. It
  proposes no chain in the first half of trading. It advertises just what its owner could take at
  that moment, and so no withdrawn offer.
- A scenario's names, faults and settings are read as they're written, and none of its replacements,
  days or give-aways is dropped or put out of order.
- The simulated network and outages, turning a date into a day of a week, finding a day's shifts,
  and looking a zone up by its name, or refusing that name.

## Size
With the default times, 200 people with 3,200 shifts take about a second, and 2,000 with 32,000
about a minute. Long lists of replacements that never close a circle cost the most, since every
phone searches them again at each tick. If each person accepts the shifts of all who are listed
after them, 250 people take 15 seconds and 500 take two minutes. 30 people who each offer 13
Saturdays for any of a quarter's weekday shifts take 12 seconds.

A day is as long a list as it has shifts. Where offers accept three days each, half are give-aways
and 30% of people would pick up shifts on five days, 200 people take two seconds, and 1,000 take a
minute and 700 MB.

A phone checks its owner's lists again only when their shifts, reservations or withdrawals change.
200 people who'd each pick up shifts on any day of 26 weeks take two seconds and 140 MB. If most of
them compete for ten give-aways, they take five seconds and 500 MB, or 20 seconds if no two shifts
on a day have the same times.

Every 5-second tick is simulated, even when there's nothing left to do, so a run's time also grows
with `trading_seconds` and `settling_seconds`.
