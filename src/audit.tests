// Watches the messages of a generated shop's run, and works out from them what its report may
// truthfully say. It uses none of the rules of the store, the diary or the report.
import ./messages { Letter }
import ./network { Node }
import ./phone { Phone }
import ./rota { PersonId, ShiftId, date_of }
import ./scenario { Scenario }
import ./shops { agreed_to, colleagues_on, offer_of, weekly_minutes, withdrawn_by }
import ./trade { Leg, Trade }
import ./wishes { Wishes }

// The true ways to write one line. There are several if a swap breaks several rules.
type Wordings = List<Text>

// A member's word that they've reserved, and when it reached the store.
data Word { from: PersonId, at: Duration }

data Ending { at: Duration, ways: Wordings }

pub type Audit {
  shop: Scenario,
  words: Map<Trade, List<Word>> = Map(),
  grounds: Map<(Trade, PersonId), Wordings> = Map(),
  endings: Map<Trade, Ending> = Map(),
  traded_in: Map<ShiftId, Trade> = Map(),
  told: Set<(Trade, PersonId)> = Set(),
}

pub fn Audit.new(shop: Scenario) -> Audit { Audit { shop } }

fn name(trade: Trade) -> Text { "p{trade.id.proposer}#{trade.id.serial}" }

// It's rounded as on paper: up if the next digit is 5 or more.
fn seconds(at: Duration) -> Text {
  rounded = at.ms() - at.ms() % 100 + if at.ms() / 10 % 10 >= 5 { 100 } else { 0 }
  "{rounded / 1000}.{rounded / 100 % 10}s"
}

fn part_of(trade: Trade, person: PersonId) -> Leg {
  trade.legs.first_where(leg => leg.person == person) else panic("only members take part")
}

fn Audit.is_down(self, node: Node, now: Duration, only_crashes: Bool = false) -> Bool {
  @shop.outages.any(
    outage => outage.node == node
      and (outage.kind is :crash or not only_crashes)
      and outage.from <= now < (outage.until else now + 1s)
  )
}

// `phones` are as they were just before the letter arrived.
pub fn Audit.see_arrival(edit self, letter: Letter, now: Duration, phones: [Phone]) {
  match letter {
    :to_phone(to, :reserve(trade)) if not @is_down(:phone(to), now) => {
      diary = phones[Int(to)].diary
      if diary.pending().has(trade) { return }
      held = diary.slots.filter_map(slot => slot.shift?.id)
      leg = part_of(trade, to)
      is_free = not diary.pending().any(rival => part_of(rival, to).gives == leg.gives)
      reasons: Wordings = match leg.gives {
        some(id) if held.has(id) and is_free and withdrawn_by(@shop, id, now) is not none => [
          "p{to} had withdrawn the offer of s{id}",
        ]
        else => @reasons(leg, held, diary.pending())
      }

      @grounds.get_or_insert((trade, to), []).append(reasons)
    }
    :to_phone(to, :decided(trade, _)) if not @is_down(:phone(to), now) => @told.add((trade, to))
    :to_store(from, message) if not @is_down(:store, now) => match message {
      :reserved(trade) if not @endings.has(trade) => @hear_word(trade, Word { from, at: now })
      :refused(trade, _) if not @endings.has(trade) => {
        reasons = @grounds.get((trade, from))
          else panic("a member refuses only when they're asked or have withdrawn")
        ways = reasons.map(reason => "collided at {seconds(now)}: {reason}")
        @endings[trade] = Ending { at: now, ways }
      }
      else => {}
    }
    else => {}
  }
}

// A phone may ask to call off each trade that it has reserved a withdrawn shift for.
pub fn Audit.see_phone_tick(edit self, phone: Phone, now: Duration) {
  for trade in phone.diary.pending() {
    gives = part_of(trade, phone.owner).gives else continue
    if withdrawn_by(@shop, gives, now) is none { continue }
    reason = "p{phone.owner} had withdrawn the offer of s{gives}"
    @grounds.get_or_insert((trade, phone.owner), []).push_unique(reason)
  }
}

fn Audit.hear_word(edit self, trade: Trade, word: Word) {
  @words.get_or_insert(trade, []).push(word)
  if not @silent_members(trade, word.at).is_empty() { return }
  @endings[trade] = Ending { at: word.at, ways: ["completed at {seconds(word.at)}"] }
  for id in trade.legs.filter_map(leg => leg.takes) { @traded_in[id] = trade }
}

pub fn Audit.see_store_tick(edit self, now: Duration) {
  if @is_down(:store, now, only_crashes: true) { return }
  for trade in @words.keys() {
    if @endings.has(trade) { continue }
    first = @words_since_crash(trade, now).first() else continue
    deadline = first.at + @shop.hold_time
    if now < deadline { continue }
    silent = @silent_members(trade, now)[0]

    // No word that arrived may belie the line, even one that the store went on to lose.
    expect not @words[trade].any(word => word.from == silent and first.at <= word.at < deadline)
    hold = "between {seconds(first.at)} and {seconds(deadline)}"
    way = "expired at {seconds(now)}: the store didn't hear from p{silent} {hold}"
    @endings[trade] = Ending { at: now, ways: [way + @down_note(trade, first.at, deadline)] }
  }
}

// Looks at who's down as the hold time begins, and again whenever anyone goes down in it.
pub fn Audit.down_note(self, trade: Trade, start: Duration, deadline: Duration) -> Text {
  looks = ([start] + @shop.outages.map(outage => outage.from)).filter(at => start <= at < deadline)
  var down = List<Text>()
  if looks.any(at => @is_down(:store, at)) { down.push("the store") }
  for id, person in @shop.people {
    is_member = trade.legs.any(leg => Int(leg.person) == id)
    if is_member and looks.any(at => @is_down(:phone(PersonId(id)), at)) { down.push(person) }
  }

  if down.is_empty() { "" } else { "; down in that time: {down.join(", ")}" }
}

fn Audit.words_since_crash(self, trade: Trade, now: Duration) -> List<Word> {
  crashes = @shop.outages.filter(outage => outage.node is :store and outage.kind is :crash)
  @words[trade].filter(word => not crashes.any(crash => word.at < crash.from <= now))
}

fn Audit.silent_members(self, trade: Trade, now: Duration) -> List<PersonId> {
  words = @words_since_crash(trade, now)
  heard = words.filter(word => word.at < words[0].at + @shop.hold_time).map(word => word.from)
  trade.legs.map(leg => leg.person).filter(person => not heard.has(person)).sorted()
}

// Every true reason why someone with these shifts and pending trades can't take their part.
fn Audit.reasons(self, leg: Leg, held: [ShiftId], pending: [Trade]) -> Wordings {
  person = "p{leg.person}"
  var reasons = List<Text>()
  if leg.gives is some(gives) {
    if not held.has(gives) {
      return ["{person} had already traded s{gives} in {name(@traded_in[gives])}"]
    }

    for rival in pending.filter(trade => part_of(trade, leg.person).gives == gives) {
      reasons.push("{person} had reserved s{gives} for {name(rival)}")
    }
  } else {
    reasons = @at_most_reasons(leg.person, held, pending)
  }

  wanted = leg.takes else return reasons
  takes = "s{wanted}"
  reasons.append(@minutes_reasons(leg, wanted, held, pending))
  for skill in @shop.rota.shift(wanted).skills {
    if not @shop.diaries[Int(leg.person)].limits.skills.has(skill) {
      reasons.push("{person} lacks the skill {skill} for {takes}")
    }
  }

  too_close = "{person} would have too little rest between {takes} and"
  for other in held {
    if other == leg.takes {
      reasons.push("{person} had already taken {takes}")
    } else if other != leg.gives and @cuts_rest(leg.person, wanted, other) {
      reasons.push("{too_close} s{other}")
    }
  }

  for rival in pending {
    other = part_of(rival, leg.person)
    due = other.takes else continue
    if leg.gives is not none and other.gives == leg.gives { continue }
    if due == wanted {
      reasons.push("{person} was already due to take {takes} in {name(rival)}")
    } else if @cuts_rest(leg.person, wanted, due) {
      reasons.push("{too_close} s{due}, counting the pending {name(rival)}")
    }
  }

  reasons
}

fn Audit.at_most_reasons(self, person: PersonId, held: [ShiftId], pending: [Trade]) -> Wordings {
  at_most = @shop.diaries[Int(person)].limits.extra.at_most
  picked_up =
    held.count(id => @traded_in.get(id) is some(trade) and part_of(trade, person).gives is none)
  rivals = pending.filter(trade => part_of(trade, person).gives is none)
  expect picked_up + rivals.size <= at_most

  full = "p{person} has no room for another extra shift"
  if picked_up == at_most { return [full] }
  if picked_up + rivals.size < at_most { return [] }
  ["{full}, counting the pending {rivals.map(name).join(" and ")}"]
}

fn Audit.cuts_rest(self, person: PersonId, takes: ShiftId, beside: ShiftId) -> Bool {
  rest = @shop.diaries[Int(person)].limits.rest_minutes
  (new, other) = (@shop.rota.shift(takes), @shop.rota.shift(beside))
  new.from < other.to + rest and other.from < new.to + rest
}

fn Audit.minutes(self, shifts: [ShiftId], week: Int) -> Int {
  weekly_minutes(shifts.map(id => @shop.rota.shift(id)), week)
}

fn Audit.gain(self, leg: Leg, week: Int) -> Int {
  (leg.takes.map(id => @minutes([id], week)) else 0)
    - (leg.gives.map(id => @minutes([id], week)) else 0)
}

fn Audit.minutes_reasons(
  self,
  leg: Leg,
  takes: ShiftId,
  held: [ShiftId],
  pending: [Trade],
) -> Wordings {
  limit = @shop.diaries[Int(leg.person)].limits.weekly_minutes
  var reasons = List<Text>()
  for week in [0, 1] {
    if @gain(leg, week) <= 0 { continue }
    day = date_of(max(@shop.rota.shift(takes).from, week * 168 * 60))
    over = "s{takes} would put p{leg.person} over {limit} minutes in the week that includes {day}"
    total = @minutes(held, week) + @gain(leg, week)
    longer = pending.filter(rival => @gain(part_of(rival, leg.person), week) > 0)
    if total > limit {
      reasons.push(over)
    } else if total + longer.sum(rival => @gain(part_of(rival, leg.person), week)) > limit {
      reasons.push("{over}, counting the pending {longer.map(name).join(" and ")}")
    }
  }

  reasons
}

fn Audit.holder(self, shift: ShiftId) -> PersonId {
  trade = @traded_in.get(shift) else return @shop.rota.holder(shift)
  trade.legs.filter(leg => leg.takes == shift)[0].person
}

// Each row's words after the date and the times, with the earliest shift first.
fn Audit.roster_rows(self) -> List<Text> {
  @shop.rota.shifts.sorted_by(shift => shift.from).map(shift => {
    row = "s{shift.id} p{@holder(shift.id)}"
    trade = @traded_in.get(shift.id) else return row
    "{row} from p{@shop.rota.holder(shift.id)}, in {name(trade)}"
  })
}

fn Audit.undecided(self, phone: Phone) -> List<Trade> {
  phone.diary.pending().filter(trade => not @endings.has(trade))
}

// Trades are listed as they ended. Those that ended together may be in any order, so theirs is
// taken from the report.
fn Audit.trade_lines(self, report: Str, phones: [Phone]) -> List<Wordings> {
  var endings = copy @endings
  for trade in phones.flat_map(phone => @undecided(phone)) {
    way = "was undecided when the run ended, and has had no effect"
    endings[trade] = Ending { at: @shop.trading_time + @shop.settling_time, ways: [way] }
  }

  // A reason names its rival by id, so no two trades may share one.
  expect Set.of(endings.keys().map(name)).size == endings.size

  var counts = ["completed", "collided", "expired"].map(
    kind => "{endings.count((_, ending) => ending.ways.any(way => way.starts_with(kind)))} {kind}"
  )
  if endings.size > @endings.size { counts.push("{endings.size - @endings.size} undecided") }
  var lines: List<Wordings> = [["Trades: {counts.join(", ")}"]]
  trades = endings.keys()
    .sorted_by(trade => (endings[trade].at, report.find_bytes("\n  {name(trade)} ") else 0))
  for trade in trades {
    lines.push(endings[trade].ways.map(way => "  {name(trade)} {way}"))
    lines.append(@leg_lines(trade).map(line => ["    {line}"]))
  }

  lines
}

// A chain is followed from the shift that's given away, through whoever takes each one.
fn Audit.leg_lines(self, trade: Trade) -> List<Text> {
  var parts = trade.legs.filter(leg => leg.takes is none)
  while parts.last()?.gives is some(passed) {
    parts.append(trade.legs.filter(leg => leg.takes == passed))
  }

  if parts.is_empty() { parts = trade.legs }
  parts.map(leg => match (leg.gives, leg.takes) {
    (some(gives), some(takes)) => "p{leg.person}: s{gives} for s{takes}{@late_note(trade, gives)}"
    (some(gives), none) => "p{leg.person}: gives away s{gives}{@late_note(trade, gives)}"
    (none, some(takes)) => "p{leg.person}: picks up s{takes}"
    (none, none) => panic("every member gives or takes a shift")
  })
}

// It's owed whenever a shift went although it had been withdrawn by then.
fn Audit.late_note(self, trade: Trade, gives: ShiftId) -> Text {
  if @traded_in.get(gives) != trade { return "" }
  at = withdrawn_by(@shop, gives, @endings[trade].at) else return ""
  "; withdrawn too late, at {seconds(at)}"
}

fn Audit.held_by(self, person: PersonId) -> List<ShiftId> {
  @shop.rota.shifts.map(shift => shift.id).filter(id => @holder(id) == person)
}

fn Audit.is_offered(self, shift: ShiftId) -> Bool {
  @traded_in.has(shift)
    or (offer_of(@shop, shift) != Wishes {} and withdrawn_by(@shop, shift) is none)
}

fn Audit.offer_lines(self, phone: Phone, phones: [Phone]) -> List<Wordings> {
  var lines = List<Wordings>()
  for gives in @held_by(phone.owner) {
    if offer_of(@shop, gives) == Wishes {} or @traded_in.has(gives) { continue }
    lines.push(["  p{phone.owner} keeps s{gives}"])
    if withdrawn_by(@shop, gives) is some(at) {
      lines.push(["    withdrawn at {seconds(at)}"])
      continue
    }

    for ways in @replacement_lines(phone, gives) + @picker_lines(gives, phones) {
      lines.push(ways.map(way => "    {way}"))
    }
  }

  lines
}

fn Audit.replacement_lines(self, phone: Phone, gives: ShiftId) -> List<Wordings> {
  offer = offer_of(@shop, gives)
  var lines = offer.shifts.map(takes => @obstacles(phone, gives, takes))
  for day in offer.days {
    offered = colleagues_on(@shop, phone.owner, day).filter(id => @is_offered(id))
    if offered.is_empty() {
      lines.push(["no colleague offers a shift on {date_of(day * 24 * 60)}"])
    }

    others = offered.filter(id => not offer.shifts.has(id))
    lines.append(others.map(takes => @obstacles(phone, gives, takes)))
  }

  lines
}

fn Audit.picker_lines(self, shift: ShiftId, phones: [Phone]) -> List<Wordings> {
  if not offer_of(@shop, shift).is_give_away { return [] }
  var lines = List<Wordings>()
  for phone in phones {
    leg = Leg { person: phone.owner, gives: none, takes: shift }
    if not agreed_to(@shop, leg) { continue }
    reasons = @reasons(leg, @held_by(phone.owner), @undecided(phone))
    could = "p{phone.owner} could pick up s{shift}, but no chain with it was completed"
    lines.push(if reasons.is_empty() { [could] } else { reasons })
  }

  if lines.is_empty() { [["nobody wants s{shift} as an extra shift"]] } else { lines }
}

fn Audit.obstacles(self, phone: Phone, gives: ShiftId, wanted: ShiftId) -> Wordings {
  (takes, holder) = ("s{wanted}", "p{@holder(wanted)}")
  if @traded_in.get(wanted) is some(trade) { return ["{takes} went to {holder} in {name(trade)}"] }

  leg = Leg { person: phone.owner, gives, takes: wanted }
  reasons = @reasons(leg, @held_by(phone.owner), @undecided(phone))
  if not reasons.is_empty() { return reasons }
  if not @is_offered(wanted) { return ["{holder} doesn't offer {takes}"] }
  ["{takes} would fit, but no circle with it was completed"]
}

fn Audit.behind_lines(self, phone: Phone) -> List<Wordings> {
  unheard = phone.diary.pending().filter(trade => @endings.has(trade))
  expect not unheard.any(trade => @told.has((trade, phone.owner)))
  unheard.map(trade => ["  p{phone.owner} hasn't heard how {name(trade)} ended"])
}

fn section(title: Str, lines: [Wordings]) -> List<Wordings> {
  if lines.is_empty() { [] } else { [[""], [title]] + lines }
}

// Checks that each line is true, and that none is missing. `phones` are as the run left them.
pub fn Audit.expect_true(self, report: Str, phones: [Phone]) {
  (roster, some(rest)) = report.cut_text("\n\n") else panic("the trades follow the roster")
  expect roster.lines()[1..].map(row => row.words().list()[2..].join(" ")) == @roster_rows()

  expected = @trade_lines(report, phones)
    + section("Offers that weren't traded", phones.flat_map(phone => @offer_lines(phone, phones)))
    + section("Phones that are behind", phones.flat_map(phone => @behind_lines(phone)))
  lines = rest.lines()
  expect lines.size == expected.size
  for i, line in lines { expect expected[i].has(line) }
}
