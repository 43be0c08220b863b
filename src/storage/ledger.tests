import codec
import /src/matching/due { Standing }
import /src/matching/pairing
import /src/matching/record { Kind }
import /src/matching/samples { january, sample, transaction }

fn load(
  network: Str,
  window: Size,
  days: [Int],
  replaces: Bool = false,
  expiry: Expiry? = none,
) -> Entry {
  holidays = days.map(day => january(day))
  :calendar(CalendarLoad { network, window, holidays, replaces, expiry })
}

test "a record is needed once, and only for a known network" {
  var ledger = Ledger.new()
  record = sample(:clearing, "c1", 4)
  expect ledger.needs(record) fails :unknown_network
  ledger.apply(load("visa", 2, []))
  expect ledger.needs(record)
  ledger.apply(:batch(Batch { name: "monday", records: [record] }))
  expect not ledger.needs(record)
  expect ledger.needs(sample(:clearing, "c1", 5)) fails :id_conflict
}

test "a record that reuses an id is refused, whichever part of it differs" {
  var ledger = Ledger.new()
  for network in ["visa", "amex"] { ledger.apply(load(network, 2, [])) }
  record = sample(:clearing, "c1", 4)
  ledger.apply(:batch(Batch { name: "monday", records: [record] }))
  other = each(
    Record { ..record, kind: :reversal },
    Record { ..record, at: record.at + 1s },
    Record { ..record, transaction: transaction(network: "amex") },
    Record { ..record, transaction: transaction(number: "4012888888881881") },
    Record { ..record, transaction: transaction(reference: "order-2") },
  )

  expect ledger.needs(other) fails :id_conflict
}

test "a calendar that was saved before there were expiries still reads, and sets none" {
  saved = codec.from_hex("c19ea984af166281e89addd40261196451004476697361") else panic("not hex")
  expect bytes.try_decode<Entry>(saved) == load("visa", 2, [18])
}

// The model below is written from SPEC.md and README.md, and calls none of the program's rules.
// Its world is small, so that records often share a transaction or a time.
type Day = Int where 7 <= it <= 14
type Window = Int where 0 <= it <= 3

// The first two are the same transaction, which makes it the likeliest.
table Order | network: Str | number: Str {
  usual     | "visa"       | "4111111111111111"
  again     | "visa"       | "4111111111111111"
  card      | "visa"       | "4012888888881881"
  elsewhere | "amex"       | "4111111111111111"
}

data Event { kind: Kind, order: Order, day: Day, is_evening: Bool }
type ExpiryChange = keep | remove | set(Window)

data Load {
  order: Order,
  window: Window,
  holidays: List<Day>,
  replaces: Bool,
  expiry: ExpiryChange,
}

type Step = batch(List<Event>) | load(Load) | pair

type Model { events: List<Event> = [], loads: List<Load> = [], pairs: Map<Int, Int> = Map() }

fn Event.hour(self) -> Int {
  if @is_evening { 23 } else { 0 }
}

// Whether events i and j are of one transaction, and i happened first.
fn Model.precedes(self, i: Int, j: Int) -> Bool {
  a = @events[i]
  b = @events[j]
  (a.order.network, a.order.number) == (b.order.network, b.order.number)
    and (a.day, a.hour(), a.kind is :clearing, i) < (b.day, b.hour(), b.kind is :clearing, j)
}

fn Model.all(self, kind: Kind) -> List<Int> {
  List.filled_by(@events.size, i => i).filter(i => @events[i].kind == kind)
}

fn Model.between(self, kind: Kind, from: Int, to: Int) -> List<Int> {
  @all(kind).filter(i => @precedes(from, i) and @precedes(i, to))
}

fn Model.loads_for(self, event: Int) -> List<Load> {
  @loads.filter(it => it.order.network == @events[event].order.network)
}

fn Model.has_expired(self, authorization: Int, day: Int) -> Bool {
  @loads_for(authorization).last_where(it => it.expiry is not :keep) is some(load)
    and load.expiry is :set(days)
    and day > @events[authorization].day + days
}

fn Model.pair(edit self) {
  for clearing in @all(:clearing).sorted_by(i => (@events[i].day, @events[i].hour())) {
    open = @all(:authorization).filter(i => {
      is_replaced = @between(:reversal, i, clearing)
        .any(reversal => not @between(:authorization, reversal, clearing).is_empty())
      @precedes(i, clearing) and not is_replaced and not @pairs.values().has(i)
    })

    live = open.filter(i => not @has_expired(i, @events[clearing].day))
    earliest = live.first_where(i => not live.any(other => @precedes(other, i)))
    latest = open.first_where(i => not open.any(other => @precedes(i, other))) else continue
    if not @pairs.has(clearing) { @pairs[clearing] = earliest else latest }
  }
}

fn Model.window(self, event: Int) -> Int { @loads_for(event).last()?.window else 2 }

// The settlement days from an authorization to a day of January.
fn Model.count(self, authorization: Int, to: Int) -> Int {
  var holidays = List<Day>(), days = 0
  for load in @loads_for(authorization) {
    if load.replaces { holidays.clear() }
    holidays.extend(load.holidays)
  }

  for day in @events[authorization].day + 1..=to {
    if day % 7 != 2 and day % 7 != 3 and not holidays.any(holiday => holiday == day) { days += 1 }
  }

  days
}

// The authorization, the settlement days, and whether it's downgraded.
fn Model.verdict(self, clearing: Int) -> (Int, Int, Bool)? {
  authorization = try @pairs.get(clearing)
  days = @count(authorization, @events[clearing].day)
  is_excused = not @between(:reversal, authorization, clearing).is_empty()
  (authorization, days, days > @window(clearing) and not is_excused)
}

fn Model.standings(self, day: Int) -> List<Standing> {
  var next = self
  next.pair()
  listed = @all(:authorization).filter(i => not @pairs.values().has(i)).map(i => {
    var last_day = 31
    while @count(i, last_day) > @window(i) { last_day -= 1 }
    settlement_days = @count(i, day)
    fits: [(Bool, due.State); 6] = [
      (next.pairs.values().has(i), :ready),
      (@all(:reversal).any(reversal => @precedes(i, reversal)), :reversed),
      (@has_expired(i, day), :expired),
      (settlement_days > @window(i), :overdue),
      (settlement_days == @window(i), :urgent),
      (true, :open),
    ]

    (_, state) = fits.first_where(it => it.0) else panic("the last always fits")
    Standing { authorization: i, settlement_days, last_day: january(last_day), state }
  })

  listed.sorted_by(it => (it.last_day.day, it.authorization))
}

fn Event.record(self, id: Str) -> Record {
  Record {
    ..sample(@kind, id, @day, @hour()),
    transaction: transaction(@order.network, @order.number),
  }
}

fn entry_for(step: Step, ledger: Ledger) -> Entry {
  match step {
    :batch(events) => {
      first = ledger.book.records.size
      records = List.filled_by(events.size, i => events[i].record("id-{first + i}"))
      :batch(Batch { name: "batch", records })
    }
    :load(it) => {
      expiry: Expiry? = match it.expiry {
        :keep => none
        :remove => :unlimited
        :set(days) => :after(days)
      }

      load(it.order.network, it.window, it.holidays.map(day => Int(day)), it.replaces, expiry)
    }
    :pair => :pairings(pairing.propose(ledger.book, ledger.networks))
  }
}

data History { start: Load?, first: [Event; 8], steps: List<Step> }

// Takes the ledger and the model through a history, and calls `check` after each step.
fn History.play(self, check: fn(Ledger, Model)) {
  var ledger = Ledger.new(), model = Model {}
  for network in ["visa", "amex"] { ledger.apply(load(network, 2, [])) }
  var steps = [Step.batch(copy @first[..])] + @steps.first_items(8) + [Step.pair]
  if @start is some(it) { steps.insert(0, :load(it)) }
  for step in steps {
    saved = bytes.encode(entry_for(step, ledger))
    ledger.apply(bytes.try_decode<Entry>(saved) else panic("an entry reads back"))
    match step {
      :batch(events) => model.events.extend(events)
      :load(it) => model.loads.push(it)
      :pair => model.pair()
    }

    check(ledger, model)
  }
}

test "pairings and verdicts agree with a plain model" (history: History) {
  history.play((ledger, model) => {
    for position in 0..model.events.size {
      found = ledger.verdict_on(position)
        .map(it => (Int(it.pairing.authorization), it.settlement_days, it.is_downgraded()))
      expect found == model.verdict(position)
    }
  })
}

test "what's due agrees with a plain model" (history: History, day: Day) {
  history.play((ledger, model) => {
    expect due.standings(ledger.book, ledger.networks, january(day)) == model.standings(day)
  })
}

test "a clearing is in time just if it's by the last day that was listed" (history: History) {
  history.play((ledger, _) => {
    var paired = ledger
    paired.apply(:pairings(pairing.propose(ledger.book, ledger.networks)))
    for it in due.standings(ledger.book, ledger.networks, january(1)) {
      clearing = paired.book.clearing_of.get(it.authorization) else continue
      is_late = paired.book.records[clearing].date().is_after(it.last_day)
      expect (paired.verdict_on(clearing)?.reason == :in_window) == not is_late
    }
  })
}

test "the same clearings are paired with any expiry as with none" (history: History, days: Window) {
  history.play((ledger, _) => {
    expect clearings_paired(ledger, :after(days)) == clearings_paired(ledger, :unlimited)
  })
}

fn clearings_paired(ledger: Ledger, expiry: Expiry) -> List<Position> {
  networks = Map.of_pairs(ledger.networks.map((name, terms) => (name, Terms { ..terms, expiry })))
  pairing.propose(ledger.book, networks).map(it => it.clearing)
}
