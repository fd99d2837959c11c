# Reviews

## 2027-01-09, after withdrawals were added (f93d435)

**No bug found.** What I tried, on the built program:
- 12,000 random shops of 2 to 9 people, with days, give-aways, extras, withdrawals, clock changes,
  crashes and bad networks, against a separate checker. It replayed each completed trade, checked
  the roster and the lines under each leftover offer, and searched for trades that were missed.
- 2,000 such shops without `withdraw_seconds`. Each got the same report as from the build before it.
- Good and bad values of `withdraw_seconds`, and the run's last second. Odd dates, times, zones,
  names, seeds and network settings. Input that's empty, cut short, doubled, linked or the program's
  own output, and output to a full disk.
- Shops of up to 400 people, with many rivals for the same shifts, or with no trade to be found.

### For the owner to decide
README.md or NOTES.md allows each of these, but they could hurt a user. The worst comes first.

1. **A shift can go long after it was withdrawn, in a trade that nobody else had heard of.** This is
   the open question in NOTES.md, but it isn't only a close race. An offline phone reserves for
   trades of its own, and sends them once it's back:

       {"shifts": [{"id": "mon", "date": "2027-01-11", "from": "09:00", "to": "17:00", "holder": "ann"}],
        "people": [
         {"name": "ann", "rest_minutes": 660, "weekly_minutes": 2400,
          "offers": [{"gives": "mon", "give_away": true, "withdraw_seconds": 500}],
          "outages": [{"kind": "offline", "from_seconds": 100, "until_seconds": 1500}]},
         {"name": "bo", "rest_minutes": 660, "weekly_minutes": 2400,
          "extra": {"at_most": 1, "accepts": ["mon"]}}]}

   The report says `ann#1 completed at 1502.0s`, gives mon to bo, and doesn't mention the withdrawal.
   bo and the store first heard of the trade 1,000 seconds after ann withdrew. The ticket says that a
   withdrawal counts "even if the phone is offline", and that it does nothing "if the shift has
   already changed hands", so ann would expect to keep mon. Should she? If not, should the report
   say that her withdrawal came too late?
2. **A few offline phones can block a give-away.** NOTES.md only warns of this when nearly all are
   down. Let ann give away mon, and 37 colleagues each have an `extra` for that day. If the first 7
   go offline for good at 100s, ann's phone waits a hold time for each in turn. Seven trades expire,
   and she keeps mon, though 30 people who were online would have taken it. With 6 offline it goes.
3. **Many give-aways on one day don't all go, even with no faults.** With 100 people giving away a
   Saturday, and 100 listed after them who'd each pick up one, 66 are completed and 5,926 trades
   collide, in a report of 21,515 lines. With 60 and 60 all go, after 2,444 collisions.
4. **Finding that there's no trade can take minutes,** as README.md's "Size" suggests. 100 people
   who each offer 13 Saturdays for any of the quarter's weekdays take 114 seconds. 30 people with 4
   Saturdays each take 46 seconds if `trading_seconds` is a day.
5. **Two slips in a scenario break someone's rest without a warning.** Both are in README.md.
   - With "Zoë" listed twice, with the accent encoded in two ways, she picked up a shift at the same
     time as her own.
   - In a London shop with no `time_zone`, bo worked until 22:00 on 2027-03-27 and picked up 09:00
     the next day. That's 600 minutes of rest, and he needs 660. With the zone it's refused.
