// Puts the end of a run into words: the new roster, and what became of each trade and offer.
import unicode
import ./diary { Diary }
import ./network { Node, Outage }
import ./nodes { Nodes }
import ./rota { Minute, PersonId, ShiftId, date_of, minutes_per_day, minutes_per_week }
import ./scenario { Scenario }
import ./trade { Leg, Outcome, Refusal, Trade, TradeId }
import ./wishes { Wishes }

type Report {
  scenario: read Scenario,
  run: read Nodes,
  traded_in: Map<ShiftId, TradeId>,
  outages: Map<Node, List<Outage>>,
}
  claim every outage in @scenario.outages {
    @outages.get(outage.node) is some(group) and group.has(outage)
  }

  claim every node, group in @outages {
    every outage in group { outage.node == node and @scenario.outages.has(outage) }
  }

fn Report.new(scenario: Scenario, run: Nodes) -> Report {
  var traded_in = Map<ShiftId, TradeId>()
  for trade, decision in run.store.decisions {
    if decision.outcome is :completed {
      for leg in trade.legs {
        if leg.gives is some(id) { traded_in[id] = trade.id }
      }
    }
  }

  Report { scenario, run, traded_in, outages: scenario.outages.group_by(outage => outage.node) }
}

pub fn render(scenario: Scenario, run: Nodes) -> Text {
  report = Report.new(scenario, run)
  sections = [report.roster(), report.trades(), report.offers_left(), report.phones_behind()]
  sections.filter(section => not section.is_empty()).join("\n")
}

fn Report.person(self, id: PersonId) -> Str { @scenario.people[Int(id)] }
fn Report.shift(self, id: ShiftId) -> Str { @scenario.shift_names[Int(id)] }
fn Report.trade(self, id: TradeId) -> Text { "{@person(id.proposer)}#{id.serial}" }

fn Report.node(self, node: Node) -> Text {
  match node {
    :store => "the store"
    :phone(id) => @person(id)
  }
}

fn clock(minute: Minute) -> Text {
  of_day = minute.floor_mod(minutes_per_day)
  "{(of_day / 60).zero_pad(2)}:{(of_day % 60).zero_pad(2)}"
}

fn Report.roster(self) -> Text {
  var rows = List<List<Text>>()
  for shift in @scenario.rota.shifts.sorted_by(shift => shift.start) {
    var row: List<Text> = [
      "  {date_of(shift.from)}",
      "{clock(shift.from)}-{clock(shift.to)}",
      @shift(shift.id),
      @person(@run.store.holders[Int(shift.id)]),
    ]
    if @traded_in.get(shift.id) is some(id) {
      row.push("from {@person(@scenario.rota.holder(shift.id))}, in {@trade(id)}")
    }

    rows.push(row)
  }

  "Roster\n" + unicode.format_table(rows, [])
}

fn Report.trades(self) -> Text {
  decisions = @run.store.decisions
  var undecided = Set<Trade>()
  for phone in @run.phones {
    undecided.extend(phone.diary.pending().filter(trade => not decisions.has(trade)))
  }

  completed = decisions.count((_, decision) => decision.outcome is :completed)
  collided = decisions.count((_, decision) => decision.outcome is :collided(_, _))
  expired = decisions.count((_, decision) => decision.outcome is :expired(_, _))
  var text = "Trades: {completed} completed, {collided} collided, {expired} expired"
  text.add(if undecided.is_empty() { "\n" } else { ", {undecided.size} undecided\n" })
  for trade, decision in decisions {
    text.add("  {@trade(trade.id)} {@ending(trade, decision.outcome, decision.at)}\n{@legs(trade)}")
  }

  for trade in undecided {
    text.add("  {@trade(trade.id)} was undecided when the run ended, and has had no effect\n")
    text.add(@legs(trade))
  }

  text
}

fn Report.legs(self, trade: Trade) -> Text {
  trade.printing_order()
    .map(leg => "    {@person(leg.person)}: {@part(leg)}{@late_withdrawal_note(trade, leg)}\n")
    .join("")
}

fn Report.late_withdrawal_note(self, trade: Trade, leg: Leg) -> Text {
  withdrawn_at = @run.withdrawn_at(leg.gives else return "")
  if withdrawn_at is some(at) and @was_too_late(at, trade) {
    "; withdrawn too late, at {seconds(at)}"
  } else {
    ""
  }
}

// A withdrawal was too late if the trade was completed all the same, at that moment or after it.
// One that came after the completion did nothing, and isn't mentioned.
fn Report.was_too_late(self, withdrawn_at: Duration, trade: Trade) -> Bool {
  @run.store.completed_at(trade) is some(completed_at) and withdrawn_at <= completed_at
}

fn Report.part(self, leg: Leg) -> Text {
  (gives, takes) = (@shift_or_nothing(leg.gives), @shift_or_nothing(leg.takes))
  if leg.takes is none { return "gives away {gives}" }
  if leg.gives is none { "picks up {takes}" } else { "{gives} for {takes}" }
}

fn Report.shift_or_nothing(self, id: ShiftId?) -> Str { @shift(id else return "nothing") }

// Half a tenth rounds up, which a float couldn't be trusted to do.
fn seconds(at: Duration) -> Text {
  tenths = (at.ms() + 50) / 100
  "{tenths / 10}.{tenths % 10}s"
}

fn Report.ending(self, trade: Trade, outcome: Outcome, at: Duration) -> Text {
  when = seconds(at)
  match outcome {
    :completed => "completed at {when}"
    :collided(person, reason) => {
      leg = trade.leg_of(person) else panic("only a member refuses a trade")
      "collided at {when}: {@explain(leg, reason)}"
    }
    :expired(silent, deadline) => {
      start = deadline - @run.store.hold_time
      hold = "between {seconds(start)} and {seconds(deadline)}"
      down = @down_between(trade, start, deadline).map(node => @node(node))
      note = if down.is_empty() { "" } else { "; down in that time: {down.join(", ")}" }
      "expired at {when}: the store didn't hear from {@person(silent)} {hold}{note}"
    }
  }
}

// The store comes first, and then the members in the scenario's order.
fn Report.down_between(self, trade: Trade, start: Duration, end: Duration) -> List<Node> {
  // It lists the store and every member that was down for any of that time, and nobody else.
  claim every node: Node {
    result.has(node)
      == (takes_part(node, trade)
        and any outage in @scenario.outages { outage.node == node and outage.overlaps(start, end) })
  }

  parties = [Node.store] + trade.reserving_order().map(person => Node.phone(person))
  parties.filter(
    node => @outages.get(node) is some(outages)
      and outages.any(outage => outage.overlaps(start, end))
  )
}

spec fn takes_part(node: Node, trade: Trade) -> Bool {
  if node is :phone(person) { trade.has_member(person) }
}

fn Report.explain(self, leg: Leg, reason: Refusal) -> Text {
  person = @person(leg.person)
  (gives, takes) = (@shift_or_nothing(leg.gives), @shift_or_nothing(leg.takes))
  match reason {
    :not_held => {
      rival = @traded_in.get(leg.gives else panic("a pick-up needs no shift to be held"))
        else panic("a shift only leaves by a completed trade")
      "{person} had already traded {gives} in {@trade(rival)}"
    }
    :not_accepted => "{person} doesn't accept {takes} for {gives}"
    :reserved_for(rival) => "{person} had reserved {gives} for {@trade(rival)}"
    :withdrawn => "{person} had withdrawn the offer of {gives}"
    :at_most_reached(pending) => "{person} has no room for another extra shift{@counting(pending)}"
    :lacks_skill(skill) => "{person} lacks the skill {skill} for {takes}"
    :too_little_rest(beside, some(rival)) if beside == leg.takes =>
      "{person} was already due to take {takes} in {@trade(rival)}"
    :too_little_rest(beside, none) if beside == leg.takes => "{person} had already taken {takes}"
    :too_little_rest(beside, pending) => {
      counting = if pending is some(rival) { @counting([rival]) } else { "" }
      "{person} would have too little rest between {takes} and {@shift(beside)}{counting}"
    }
    :too_many_minutes(week, pending) => {
      limit = @scenario.diaries[Int(leg.person)].limits.weekly_minutes
      shift = @scenario.rota.shift_if_any(leg.takes) else panic("a give-away adds no minutes")
      day = date_of(max(shift.from, week * minutes_per_week))
      "{takes} would put {person} over {limit} minutes in the week that includes {day}{@counting(pending)}"
    }
  }
}

fn Report.counting(self, pending: [TradeId]) -> Text {
  if pending.is_empty() { return "" }
  ", counting the pending {pending.map(id => @trade(id)).join(" and ")}"
}

fn Report.offers_left(self) -> Text {
  var lines = "", offered = Set<ShiftId>()
  for diary in @scenario.diaries {
    for slot in diary.slots {
      if slot.offered() is some(id) and @withdrawn_in_time(id) is none { offered.add(id) }
    }
  }

  diaries = @run.phones.map(phone => @caught_up(phone.diary))
  for id, diary in diaries {
    owner = PersonId(id)
    for slot in diary.slots {
      gives = slot.offered() else continue
      lines.add("  {@person(owner)} keeps {@shift(gives)}\n")
      if @withdrawn_in_time(gives) is some(at) {
        lines.add("    withdrawn at {seconds(at)}\n")
        continue
      }

      var reasons = @replacements_left(owner, diary, gives, slot.accepts, offered)
      if slot.accepts.is_give_away { reasons.append(@pickers_left(owner, gives, diaries)) }
      for reason in reasons { lines.add("    {reason}\n") }
    }
  }

  if lines.is_empty() { "" } else { "Offers that weren't traded\n" + lines }
}

// When the offer was withdrawn, unless its shift went all the same. Then it counts as traded.
fn Report.withdrawn_in_time(self, shift: ShiftId) -> Duration? {
  if @traded_in.has(shift) { none } else { @run.withdrawn_at(shift) }
}

// A line for each shift that the offer lists, and then for each other offered shift on its days.
fn Report.replacements_left(
  self,
  person: PersonId,
  diary: Diary,
  gives: ShiftId,
  wishes: Wishes,
  offered: Set<ShiftId>,
) -> List<Text> {
  var lines = List<Text>()
  for takes in wishes.shifts {
    lines.push(@obstacle(diary, Leg { person, gives, takes }, offered.has(takes)))
  }

  for day in wishes.days {
    shifts = @scenario.rota.colleagues_shifts(person, day).filter(id => offered.has(id))
    if shifts.is_empty() {
      lines.push("no colleague offers a shift on {date_of(day * minutes_per_day)}")
    }

    for takes in shifts {
      if wishes.shifts.has(takes) { continue }
      lines.push(@obstacle(diary, Leg { person, gives, takes }, is_offered: true))
    }
  }

  lines
}

// A line for each colleague whose extra covers the give-away.
fn Report.pickers_left(self, giver: PersonId, gives: ShiftId, diaries: [Diary]) -> List<Text> {
  shift = @scenario.rota.shift(gives)
  var lines = List<Text>()
  for id, diary in diaries {
    person = PersonId(id)
    if person == giver or not diary.limits.extra.accepts.covers(shift) { continue }
    lines.push(match diary.refusal(none, shift) {
      some(reason) => @explain(Leg { person, gives: none, takes: gives }, reason)
      none => "{@person(person)} could pick up {@shift(gives)}, but no chain with it was completed"
    })
  }

  if lines.is_empty() { ["nobody wants {@shift(gives)} as an extra shift"] } else { lines }
}

// The diary as it will be once its phone has heard all that the store has decided.
fn Report.caught_up(self, take diary: Diary) -> Diary {
  for trade in diary.pending() {
    if @run.store.outcome(trade) is some(outcome) { diary.settle(trade, outcome is :completed) }
  }

  diary
}

// What stands in the way of an accepted replacement at the end of the run.
fn Report.obstacle(self, diary: Diary, leg: Leg, is_offered: Bool) -> Text {
  wanted = leg.takes else panic("a replacement is a shift")
  (takes, holder) = (@shift(wanted), @person(@run.store.holders[Int(wanted)]))
  if @traded_in.get(wanted) is some(id) { return "{takes} went to {holder} in {@trade(id)}" }
  if diary.refusal(leg.gives, @scenario.rota.shift(wanted)) is some(reason) {
    return @explain(leg, reason)
  }

  if is_offered {
    "{takes} would fit, but no circle with it was completed"
  } else {
    "{holder} doesn't offer {takes}"
  }
}

// The phones that still hold a reservation for a trade that the store has decided.
fn Report.phones_behind(self) -> Text {
  var lines = ""
  for phone in @run.phones {
    for trade in phone.diary.pending() {
      if @run.store.decisions.has(trade) {
        lines.add("  {@person(phone.owner)} hasn't heard how {@trade(trade.id)} ended\n")
      }
    }
  }

  if lines.is_empty() { "" } else { "Phones that are behind\n" + lines }
}
