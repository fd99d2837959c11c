# Notes

## Open questions
- **What if the starting roster already breaks someone's limits?** It's taken as given, since that
  may be why they want to trade. A trade still never gives them a shift without its rest, and never
  adds minutes to a week that would end up over their limit.
- **Which week do minutes count in?** Weeks run from Monday 00:00, and a shift that crosses that
  midnight counts partly in each.
- **What about clock changes?** Times are the shop's wall clock, with no time zone, so a night when
  the clocks change is counted as it's written.
- **How short is a short circle?** Two to four people, each with one shift in it.
- **Is a received shift on offer again?** No. Offers are for shifts of the starting roster, so a
  shift changes hands at most once in a run.

## Rules that must always hold
1. Every shift has exactly one responsible person.
2. A circle takes effect wholly or not at all, and its recorded outcome never changes.
3. I never lose a shift that I didn't offer, or get one that I didn't accept for it.
4. I never get a shift that I lack the skills for, that cuts into my rest or that takes me over my
   weekly minutes, however my other pending trades turn out.
5. Once my phone can reach the store again, it shows the shifts that the store says are mine, and
   none of them stays reserved.
6. The report tells the truth about what was traded, what collided and what expired.

## Other rules
- A shift whose `to` is at or before its `from` ends on the next day, so it lasts at most 24 hours.
- Rest and weekly minutes may be met exactly. With no rest, shifts may touch but not overlap.
- Names and skills are compared exactly as they're written. They can't be blank or have control
  characters.
- A scenario is refused if it has an unknown field or name, lists a person or a shift twice, or if
  someone offers a shift twice, offers another's, accepts their own or accepts nothing.
- A shorter circle is preferred to a better replacement. Of the equally short circles that a phone
  has heard of and may propose, it takes its owner's best replacement, and then the next member's.
  It doesn't wait for a better offer to arrive.
- Between rival circles, the first to reserve wins. So neither the most trades possible nor anyone's
  first choice is promised.
- A circle that collided or expired is proposed again, as a new trade, if it's still possible once
  there's fresh news from the member who held it up.
- An offline node keeps working, and a crashed one doesn't. Messages to or from either are lost.
- The hold time starts when the store first hears of a reservation for the trade, and starts again
  if the store crashes.
- An expired trade names the first member, in the scenario's order, whose word didn't reach the store
  in that hold time, and says when the hold time began and ended. A word from before the store's
  crash doesn't count.
- If a swap breaks several rules, the report gives one of them. A collision's reason is as things
  stood when the member refused, and a leftover offer's is as they stand at the end.
- The store's roster is the one that counts. A trade that's undecided when the run ends has no
  effect, and a completed one stands even if a member's phone never hears of it. The report lists
  both.
