# Notes

## Rules that must always hold
1. Every shift has exactly one responsible person.
2. A circle or a chain takes effect wholly or not at all. Its recorded outcome never changes, even
   if a member asks to call it off.
3. I never lose a shift that I didn't offer, and I'm never left a shift short unless I gave it away.
   Each shift that I get is one that I accepted for the one it replaces, or is one of no more than
   `at_most` that my `extra` covers. That holds however my pending trades end, and whatever crashes.
4. I never get a shift that I lack the skills for, that cuts into my rest or that takes me over my
   weekly minutes, however my other pending trades turn out. Both count the time that really passes.
5. Once I've withdrawn an offer, my phone never again tells anyone that I agree to a trade for it,
   whatever crashes.
6. Once my phone can reach the store again, it shows the shifts that the store says are mine, and
   none of them stays reserved. That includes a trade that it asked to call off.
7. The report tells the truth about what was traded, what collided and what expired. An expiry lists
   as down the store and every member that was, and nobody else. If a shift went although I'd
   withdrawn it by then, the report says so.

## Other rules
### Reading a scenario
- A scenario is refused if it has an unknown field or name, lists a person or a shift twice, or if
  someone offers a shift twice, offers another's or accepts their own by its id. No size of shop is
  refused.
- Names, ids and skills can't have control characters, or be only spaces and invisible characters.
  White space is what Unicode calls so, and a tab at either end is reported as a space.
- A zone's name is case-sensitive.
- A `withdraw_seconds` or an `until_seconds` of `null` means never.
- A day covers the shifts that start on it and that a colleague holds in the starting roster.

### Rest, minutes and extra shifts
- A starting roster is taken as given, even if it breaks someone's limits. They may still trade, so
  long as the new shift has its rest, and no week gains minutes and ends up over their limit.
- Rest and weekly minutes may be met exactly. With no rest, shifts may touch but not overlap.
- A week starts when the clock first reaches Monday, even if it skips that midnight or goes back
  over it.
- Where a clock once changed by part of a minute, the seconds count toward rest and weekly minutes.
- Giving a shift away makes no room under `at_most`, and frees rest and minutes only once it's
  completed. A pick-up that collides or expires uses up no room.

### Which trades happen
- Offers are for shifts of the starting roster, so a shift changes hands at most once in a run.
- A phone doesn't wait for a better offer to arrive, and between rival trades, the first to reserve
  wins. My shift that's listed first can use up a direct swap for a later one with a circle of four.
  So neither the most trades possible nor anyone's first choice is promised.
- Among equally short circles, the proposer's best replacement wins, and then the next member's.
- Giving a shift away ranks after all of its replacements, but a shorter chain comes first. Among
  equally short chains, the order goes on to whoever gives me my shift, and so on back to the giver,
  and then to whoever picks up, in the scenario's order.
- A circle or a chain that collided or expired is proposed again, as a new trade, if it's still
  possible once there's fresh news from the member who held it up.

### Outages and withdrawals
- A phone's crash loses the offers that it had heard of. It keeps its shifts, its reservations, its
  owner's withdrawals and the outcomes that it has heard.
- A withdrawal comes before anything else that happens at the same moment.
- If I withdraw a shift that's reserved, a rival trade is told that it's reserved until my phone
  hears the outcome.
- A trade that's past its hold time, but hasn't expired yet, still collides if it's called off.

### The report
- Times in a run are printed to the nearest tenth of a second, and exactly half a tenth rounds up.
  Who was down, and whether a withdrawal came too late, go by the exact times.
- An expiry names the first member, in the scenario's order, whose word didn't reach the store in
  the hold time. A word from before the store's crash doesn't count.
- Among those who were down, the store comes first, and then the members in the scenario's order. An
  outage that only touches an end of the hold time doesn't count. Only the report knows who was
  down, and not the store or the phones.
- If a swap or a pick-up breaks several rules, the report gives one of them. A collision's reason is
  as things stood when the member refused, and a leftover offer's is as they stand at the end.
- A withdrawn offer whose shift went all the same counts as traded, and otherwise as withdrawn.
