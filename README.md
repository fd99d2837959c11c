# Shift Swaps in Circles

Shop assistants who can't swap shifts in pairs can often trade in a circle. This command simulates
their phones finding circles of two to four people, and a store node recording the outcomes, on a
network with delays, losses and crashes. It prints the new roster, which trades completed, collided
or expired, and what stands in the way of each offer that's left.

    stet build
    tmp/main examples/circle.json             # three people, no faults
    tmp/main examples/stormy.json             # rival circles, crashes and a bad network
    tmp/main examples/stormy.json --seed 2    # the same shop, where the other circle wins

The second run's report includes:

    Trades: 2 completed, 1 collided, 1 expired
      ann#1 collided at 17.6s: cy had reserved wed-late for cy#1
        ann: mon-early for tue-early
        bo: tue-early for wed-late
        cy: wed-late for mon-early

Here `ann#1` is the first trade that ann's phone proposed, and ann would have given mon-early for
tue-early. A scenario and a seed always give the same report. The command exits with 2 for bad
input, with 3 if its output was lost, and otherwise with 0.

## A scenario
It's a JSON file, or `-` for standard input. A field with a default may be left out.

| Field | What it holds |
|-|-|
| `shifts` | Each has an `id`, a `date`, `from` and `to` as HH:MM, a `holder`, and the `skills` it needs (none) |
| `people` | Each has a `name`, `rest_minutes` between shifts, at most `weekly_minutes`, `skills` (none), `offers` (none) and their phone's `outages` (none) |
| an offer | The shift that it `gives`, and those that it `accepts` for it, best first |
| an outage | Its `kind`, which is `offline` or `crash`, `from_seconds`, and `until_seconds` (never) |
| `store_outages` | The store's outages (none) |
| `network` | `min_delay_ms` (20), `max_delay_ms` (500), `loss_percent` (0) and `duplicate_percent` (0) |
| `trading_seconds` | How long the phones look for circles (900) |
| `settling_seconds` | How long the run then goes on, for pending trades to end (900) |
| `hold_seconds` | How long the store waits for all of a circle to reserve (60) |
| `seed` | Decides the delays, the losses and who talks to whom (1) |

## The rules that the nodes follow
1. Every 5 seconds, a phone passes all the offers that it has heard of to a random colleague. It
   advertises only the replacements that its owner could take just then.
2. The member of a circle who's listed first in the scenario proposes it. The members reserve their
   shifts one after another, in the order that they're listed. Each checks skills, rest and minutes
   against the worst way that their other pending trades could end, saves the reservation, and
   tells the store.
3. The store completes a trade in one step, when it has heard from every member. A trade *collides*
   if a member refuses it, and *expires* if the hold time runs out.
4. A phone never drops a reservation by itself. It reminds the store until it hears the outcome.

In src/, phone, diary and board are the phone's rules, and store is the store's. The network and
simulation modules drive them.

## What's proved
These are proved of each step that one node finishes, whatever messages it gets.
- **The store** has one holder for each shift. It completes a trade just when every member's own
  word has reached it in time. All of that trade's shifts then move together, and no shift moves
  otherwise. It never changes an outcome, or announces one that it hasn't recorded.
- **A phone** replaces a shift only with one that its owner accepted for it, has the skills for and
  has rest around. No week gains minutes and ends up over the limit. That holds however its pending
  trades end, and in any order.
- A phone's check refuses a swap of an offered, unreserved shift for an accepted one only if the
  skills, rest or minutes could be broken.
- A phone tells the store that it has reserved only when it has, for the very swap that the trade
  names. It gives a reservation up only on hearing that trade's outcome.

**Checked on every trade:** the store stops the program if a giver doesn't hold their shift.

**Only tested:** that the nodes together keep the rules in NOTES.md, so that the store's roster and
the phones agree. The tests check that after every event, in generated shops with crashes and bad
networks. Also only tested are that phones catch up after an outage, that circles are found until
none is left, when a hold time runs out, reading the scenario, and the report. Saving is simulated:
a crash comes between two steps, and keeps all that was saved.

## Size
With the default times, 200 people with 3,200 shifts take about a second, and 2,000 with 32,000
about a minute. Long lists of replacements that never close a circle cost the most: 500 offers that
each accept all the earlier ones also take about a minute.
