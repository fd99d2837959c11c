# Notes

## Open questions
None.

## Rules that must always hold
1. Every shift has exactly one responsible person.
2. A circle or a chain takes effect wholly or not at all, and its recorded outcome never changes.
3. I never lose a shift that I didn't offer, or get one for it that I didn't accept. I'm never left
   a shift short unless I gave it away.
4. I never get a shift that I lack the skills for, that cuts into my rest or that takes me over my
   weekly minutes, however my other pending trades turn out. Both count the time that really passes.
5. Once my phone can reach the store again, it shows the shifts that the store says are mine, and
   none of them stays reserved.
6. The report tells the truth about what was traded, what collided and what expired.
7. An expiry lists as down the store and every member that was, and nobody else.
8. I never pick up more than `at_most` extra shifts, or one that my `extra` doesn't cover, however my
   pending trades end and whatever crashes.
9. A scenario with no `days`, `give_away`, `extra` or `withdraw_seconds` gets the report that it got
   before they existed, unless its zone's name is now refused, or half a tenth was rounded down.
10. Once I've withdrawn an offer, my phone never again tells anyone that I agree to a trade for it,
    whatever crashes.
11. Calling a trade off never undoes one that the store has completed, and never leaves my phone and
    the store disagreeing once they're back in touch.
12. If a shift goes although I'd withdrawn it by then, the report says so.

## Other rules
- A starting roster is taken as given, even if it breaks someone's limits. A trade still never gives
  them a shift without its rest, or adds minutes to a week that would end up over their limit.
- A shift that crosses Monday's midnight counts partly in each week.
- A circle has two to four people, each with one shift in it. So has a chain, except that its last
  member gives none.
- Offers are for shifts of the starting roster, so a shift changes hands at most once in a run.
- My shift that's listed first chooses first, so its circle of four can use up a direct swap for a
  later one.
- Phones pass offers to anyone, so when nearly all are down, trading can end before a trade is
  found.
- No size of shop is refused.
- A shift whose `to` is at or before its `from` ends on the next day, so it lasts at most 24 hours
  by the clock. It can really last longer when the clocks go back.
- A week starts when the clock first reaches Monday, even if it skips that midnight or goes back
  over it.
- A zone's name is case-sensitive.
- Where a clock once changed by part of a minute, the seconds count toward rest and weekly minutes.
- Rest and weekly minutes may be met exactly. With no rest, shifts may touch but not overlap.
- Names, ids and skills can't have control characters, or be only spaces and invisible characters.
  White space is what Unicode calls so, and a tab at either end is reported as a space.
- A scenario is refused if it has an unknown field or name, lists a person or a shift twice, or if
  someone offers a shift twice, offers another's or accepts their own by its id. So is an offer or an
  `extra` that lists no shift and no day, unless it's a give-away.
- A day covers the shifts that start on it and that a colleague holds in the starting roster.
- Giving a shift away ranks after all of its replacements, but a shorter chain comes first. Among
  equally short chains, the order goes on to whoever gives me my shift, and so on back to the giver,
  and then to whoever picks up, in the scenario's order.
- Giving a shift away makes no room under `at_most`, and frees rest and minutes only once it's
  completed. A pick-up that collides or expires uses up no room.
- For each shift, a shorter circle is preferred to a better replacement. Of the equally short circles
  that a phone has heard of and may propose, it takes its owner's best replacement, and then the next
  member's. It doesn't wait for a better offer to arrive.
- Between rival trades, the first to reserve wins. So neither the most trades possible nor anyone's
  first choice is promised.
- A circle or chain that collided or expired is proposed again, as a new trade, if it's still possible once
  there's fresh news from the member who held it up.
- Times in a run are printed to the nearest tenth of a second, and exactly half a tenth rounds up.
- A withdrawal comes before anything else that happens at the same moment.
- If I withdraw a shift that's reserved and its trade is still completed, the report treats the offer
  as traded, and otherwise as withdrawn. Until my phone hears which, a rival trade is told that the
  shift is reserved.
- A trade that's past its hold time, but hasn't expired yet, still collides if it's called off.
- Whether a withdrawal came too late or after the completion goes by the exact times, and not the
  printed ones.
- A `withdraw_seconds` of `null` means never, as an `until_seconds` of `null` does.
- An offline node keeps working, and a crashed one doesn't. Messages to or from either are lost.
- A phone's crash loses the offers that it had heard of. It keeps its shifts, its reservations, its
  owner's withdrawals and the outcomes that it has heard.
- The hold time starts when the store first hears of a reservation for the trade, and starts again
  if the store crashes.
- An expired trade names the first member, in the scenario's order, whose word didn't reach the store
  in that hold time, and says when the hold time began and ended. A word from before the store's
  crash doesn't count.
- An expiry then lists who was offline or crashed for any part of that hold time, if anyone was: the
  store first, and then the members in the scenario's order. It goes by the exact times and not the
  printed ones, and an outage that only touches an end of the hold time doesn't count. Only the
  report knows this, and not the store or the phones.
- If a swap or a pick-up breaks several rules, the report gives one of them. A collision's reason is as things
  stood when the member refused, and a leftover offer's is as they stand at the end.
- The store's roster is the one that counts. A trade that's undecided when the run ends has no
  effect, and a completed one stands even if a member's phone never hears of it. The report lists
  both.
