# Reviews

## 2027-01-09, after withdrawals were added (f93d435)

**No bug found.** What I tried, on the built program:
- 12,000 random shops of 2 to 9 people, with days, give-aways, extras, withdrawals, clock changes,
  crashes and bad networks, against a separate checker. It replayed each completed trade, checked
  the roster and the lines under each leftover offer, and searched for trades that were missed.
- 2,000 such shops without `withdraw_seconds`. Each got the same report as from the build before it.
- Good and bad values of `withdraw_seconds`, and the run's last second. Odd dates, times, zones,
  names, seeds and network settings. Input that's empty, cut short, doubled, linked or the program's
  own output, and output to a full disk.
- Shops of up to 400 people, with many rivals for the same shifts, or with no trade to be found.

### For the owner to decide
README.md or NOTES.md allows each of these, but they could hurt a user. The worst comes first.

1. **A shift can go long after it was withdrawn, in a trade that nobody else had heard of.** This is
   the open question in NOTES.md, but it isn't only a close race. An offline phone reserves for
   trades of its own, and sends them once it's back:

       {"shifts": [{"id": "mon", "date": "2027-01-11", "from": "09:00", "to": "17:00", "holder": "ann"}],
        "people": [
         {"name": "ann", "rest_minutes": 660, "weekly_minutes": 2400,
          "offers": [{"gives": "mon", "give_away": true, "withdraw_seconds": 500}],
          "outages": [{"kind": "offline", "from_seconds": 100, "until_seconds": 1500}]},
         {"name": "bo", "rest_minutes": 660, "weekly_minutes": 2400,
          "extra": {"at_most": 1, "accepts": ["mon"]}}]}

   The report says `ann#1 completed at 1502.0s`, gives mon to bo, and doesn't mention the withdrawal.
   bo and the store first heard of the trade 1,000 seconds after ann withdrew. The ticket says that a
   withdrawal counts "even if the phone is offline", and that it does nothing "if the shift has
   already changed hands", so ann would expect to keep mon. Should she? If not, should the report
   say that her withdrawal came too late?
2. **A few offline phones can block a give-away.** NOTES.md only warns of this when nearly all are
   down. Let ann give away mon, and 37 colleagues each have an `extra` for that day. If the first 7
   go offline for good at 100s, ann's phone waits a hold time for each in turn. Seven trades expire,
   and she keeps mon, though 30 people who were online would have taken it. With 6 offline it goes.
3. **Many give-aways on one day don't all go, even with no faults.** With 100 people giving away a
   Saturday, and 100 listed after them who'd each pick up one, 66 are completed and 5,926 trades
   collide, in a report of 21,515 lines. With 60 and 60 all go, after 2,444 collisions.
4. **Finding that there's no trade can take minutes,** as README.md's "Size" suggests. 100 people
   who each offer 13 Saturdays for any of the quarter's weekdays take 114 seconds. 30 people with 4
   Saturdays each take 46 seconds if `trading_seconds` is a day.
5. **Two slips in a scenario break someone's rest without a warning.** Both are in README.md.
   - With "Zoë" listed twice, with the accent encoded in two ways, she picked up a shift at the same
     time as her own.
   - In a London shop with no `time_zone`, bo worked until 22:00 on 2027-03-27 and picked up 09:00
     the next day. That's 600 minutes of rest, and he needs 660. With the zone it's refused.

## 2027-01-09, a second review of the same code (79a7c70)

**Two bugs: a slow case and a wrong exit code.** I found no wrong roster, false reason or panic. I
looked where the first review didn't, on the built program:
- Which trade a phone picks. In 8,000 shops, its first proposal was the one that a search of every
  circle and chain ranks first by NOTES.md, or it made none where there was none.
- The lines of 21,380 expiries and 12,748 collisions, in 3,000 stormy shops of 8 to 24 people: who
  was down, and the rival trades that are named. Shuffling offers, or repeating days and outages,
  changed no report.
- Rule 9, against the build from before days and give-aways (02be5a0). All 4,000 reports matched.
- Rest and weekly minutes, met exactly and missed by a minute, around clock changes in 598 zones,
  against Python's. They differ only in Morocco, Western Sahara, Moldova, Cuba and parts of Canada,
  from 2027 on. That looks like newer rules (2026f against 2025b), but I couldn't confirm it. Also
  old clock changes near Monday's midnight, and the years 0 and 9999 in every zone.
- Repeated JSON keys, other encodings, names in other scripts or like the report's own words, odd
  arguments, closed streams, and rosters of up to a year.

### Bugs
1. **Being willing to pick up any shift makes a long roster take minutes, even if nothing is
   offered.** This prints a shop of 200 people with 26 weeks of shifts, no offers and no faults.
   Each would pick up two shifts on any day, which can only be said by listing the days:

       import datetime, json
       days = [str(datetime.date(2027, 1, 11) + datetime.timedelta(d)) for d in range(7 * 26)]
       print(json.dumps({
         "shifts": [{"id": f"p{p}-{d}", "date": day, "from": "09:00", "to": "17:00", "holder": f"p{p}"}
                    for p in range(200) for d, day in enumerate(days) if (p + d) % 7 < 4],
         "people": [{"name": f"p{p}", "rest_minutes": 660, "weekly_minutes": 2400,
                     "extra": {"at_most": 2, "days": days}} for p in range(200)]}))

   It should take seconds, since there's nothing to trade or to search. It took 158 seconds and
   1.1 GB. Without the `extra`s, the very same report takes 0.1 seconds. With 13 weeks it takes 39
   seconds, and with 4 weeks 5, so it only hurts a large shop that plans far ahead. README.md's
   "Size" warns that a day is a long list, but puts the cost down to searching for circles, as in
   the first review's case 4.
2. **Lost help text exits with 101** (minor). `tmp/main --help >/dev/full` should exit with 3, which
   README.md gives for lost output, and which a lost report gets. It prints "The program couldn't
   write its standard output." and exits with 101, which README.md rules out.

### For the owner to decide
README.md or NOTES.md allows each of these, but they could hurt a user. The worst comes first.

1. **`GMT` and `EST` are accepted as zones, but their clocks never change.** A London shop that
   writes `"time_zone": "GMT"` seems to have followed README.md. Yet bo, who needs 660 minutes of
   rest and works until 22:00 on 2027-03-27, picked up 09:00 the next day, which leaves 600. `EST`
   does the same in New York on 2027-03-13. Should README.md warn of such names?
2. **A shift can't end in the second of two repeated hours.** In London, bo works from 18:00 on
   2027-10-30 until 01:30, and picked up 11:30 that morning. If his shift ends after the clocks go
   back, he gets 600 minutes of rest, and not 660. The report doesn't say that 01:30 was ambiguous.
3. **A double booking in the starting roster is printed without a warning.** Give bo two shifts
   from 09:00 to 17:00 on one day, and the new roster lists both as his.
4. **An expiry on a slow network names someone who did nothing wrong.** With every message taking
   20 seconds and the default hold time, a circle of four expires each time, as "the store didn't
   hear from" its last member. Nobody was down, and nothing points to `hold_seconds`. At 19 seconds
   it's completed.
5. **Only the proposer's order counts in a direct swap.** ann offers mon and tue, each for wed. bo
   offers wed, and accepts `["tue", "mon"]`, best first. He gets mon, though tue would have suited
   ann as well.
