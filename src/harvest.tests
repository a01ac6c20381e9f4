// Harvests a simulated campus, whose records change while replies are capped, cut, lost and late.
import ./datestamp { Granularity, day, hour }
import ./file_name { FileName }
import ./plan { Request }
import ./runs { deliver }
import ./samples { at, jimma, list_xml, thesis_xml, withdrawal_xml }
import ./span { Span }

data Row { stamp: Second, title: Text? }

data World {
  campus: Campus,
  sends_tokens: Bool,
  true_cap: Cap = jimma.cap,
  rows: Map<Text, Row> = Map(),
  edits: Int = 0,
  now: Second = at("2026-01-03"),
  clock_offset: Int = 0,
  late_replies: List<(Text, Text)> = [],
  harvest: Harvest = Harvest.new(),
}

fn World.change(edit self, number: Int, is_withdrawal: Bool) {
  var stamp: Second = (@now + @clock_offset) / @campus.step() * @campus.step()
  if @rows.get("oai:{number}") is some(row) {
    // The datestamp decides, so these two changes would be missed. catalog.tests has both cases.
    stamp = max(stamp, row.stamp)
    if row.title is none and stamp == row.stamp { return }
  }

  @edits += 1
  @rows["oai:{number}"] = Row { stamp, title: if is_withdrawal { none } else { "ጤፍ {-@edits}" } }
}

// A token is the position of the next page's first row, so edits make a list skip nothing.
fn World.answer(self, range: Span, token: Text? = none) -> Text {
  start = (token else "0").to_int() else panic("a token is a number")
  matches =
    @rows.entry_list()[start..].filter(entry => range.start <= entry.value.stamp < range.end)
  var body = ""
  for entry in matches.first_items(@true_cap) {
    stamp = datestamp.format(entry.value.stamp, @campus.granularity)
    body.add(match entry.value.title {
      some(title) => thesis_xml(entry.key, stamp, title)
      none => withdrawal_xml(entry.key, stamp)
    })
  }

  if @sends_tokens and matches.get(@true_cap) is some(next) {
    position = @rows.keys().find(next.key) else panic("it's a row")
    body.add("<resumptionToken>{position}</resumptionToken>")
  }

  if token is some(repeated) {
    list = "<ListRecords>{body}{if matches.size > @true_cap { "" } else { "<resumptionToken/>" }}</ListRecords>"
    return samples.envelope_xml("resumptionToken='{repeated}'", list, @clock())
  }

  (first, last) = datestamp.bounds(range, @campus.granularity)
  list_xml(first, last, body, @clock())
}

fn World.clock(self) -> Text { datestamp.format(@now + @clock_offset, :second) }

// Returns the file's name, which only a later page needs, and the reply.
fn World.fetch(self, request: Request) -> (Text, Text) {
  next = request.page else return ("any.xml", @answer(request.range))
  range = next.list.receipt.asked
  (FileName(range, @campus.granularity, next.number).text(), @answer(range, next.token))
}

fn World.requests(self) -> List<Request> { plan.next_requests(@harvest.ledger, @campus, @now) }

fn World.deliver(edit self, file: Str, bytes: [u8]) {
  if not bytes.contains("</request>") { return }  // It's cut too short to be read.
  _ = deliver(edit @harvest, @campus, @now, bytes, file)
  _ = @harvest.review_lists(@campus, @now)
}

// Answers every request until only stuck ones are left, and returns how many rounds that took.
fn World.finish(edit self) -> Int {
  for round in 0..50 {
    @now += hour  // A day isn't settled until the campus's clock, which may be slow, says so too.
    for (file, text) in @requests().map(request => @fetch(request)) { @deliver(file, text) }
    if @requests().all(request => request.reason is :stuck(:full_step)) { return round + 1 }
  }

  panic("the harvest doesn't end")
}

// Whether we hold the campus's own copy of each record that's due and won't be asked for again.
fn World.has_no_gaps(self) -> Bool {
  requests = @requests()
  @rows.all((identifier, row) => {
    is_due = row.stamp < (@now - day) / day * day
    if not is_due or requests.any(request => request.gap.has(row.stamp)) { return true }
    @harvest.catalog.versions.get(identifier) is some(held)
      and held.stamp == row.stamp
      and held.thesis?.title == row.title
  })
}

type Number = Int where 0 <= it < 12
type Fate = arrives | lost | late | cut(u16)

type Event =
  | edit_theses(Number, Number)
  | withdraw(Number)
  | wait_hours(u8)
  | set_clock(hours: ClockOffset)
  | fetch(Fate, Fate, Fate)

type ClockOffset = Int where -12 <= it <= 12

fn World.play(edit self, event: Event) {
  match event {
    :edit_theses(first, second) => for number in [first, second] { @change(number, false) }
    :withdraw(number) => @change(number, true)
    :wait_hours(hours) => @now += Int(hours) * hour
    :set_clock(hours) => @clock_offset = hours * hour
    :fetch(first, second, third) => for index, request in @requests() {
      (file, text) = @fetch(request)
      match [first, second, third][index % 3] {
        :arrives => @deliver(file, text)
        :lost => {}
        :late => @late_replies.push((file, text))
        :cut(lost_bytes) =>
          @deliver(file, text.bytes[..text.size - 1 - Int(lost_bytes) % text.size])
      }
    }
  }
}

test "no record is ever missed, and the harvest ends" (
  events: [Event; 30],
  granularity: Granularity,
  sends_tokens: Bool,
) {
  var world = World { campus: Campus { ..jimma, granularity }, sends_tokens }
  for event in events {
    world.play(event)
    expect world.has_no_gaps()
  }

  world.now += 4 * day
  _ = world.finish()
  for (file, text) in world.late_replies.reversed() { world.deliver(file, text) }
  expect world.has_no_gaps()
  for request in world.requests() {
    expect request.gap.length() == granularity.seconds
    expect world.rows.count((_, row) => request.gap.has(row.stamp)) >= jimma.cap
  }
}

// Each page that's being asked for is answered with an error.
fn World.refuse_tokens(edit self) {
  for request in @requests() {
    if request.page is none { continue }
    @deliver(@fetch(request).0, samples.undated_empty_xml(sent: @clock()))
  }
}

type Mishap = none_today | tokens_refused | setting_flipped

test "paging misses no record, and collects a crowded day once the tokens work" (
  events: [(Event, Mishap); 30],
  granularity: Granularity,
) {
  var world = World {
    campus: Campus { ..jimma, granularity, follow_tokens: true },
    sends_tokens: true,
  }

  for number in 0..12 { world.change(number, false) }
  world.now += 2 * day
  for (event, mishap) in events {
    world.play(event)
    match mishap {
      :none_today => {}
      :tokens_refused => world.refuse_tokens()
      :setting_flipped => world.campus.follow_tokens = not world.campus.follow_tokens
    }

    expect world.has_no_gaps()
  }

  // The first day may end with a list that an earlier mishap had doomed.
  world.campus.follow_tokens = true
  for days in [4, 1] {
    world.now += days * day
    _ = world.finish()
  }

  for (file, text) in world.late_replies.reversed() { world.deliver(file, text) }
  expect world.has_no_gaps()

  // A late page may have replaced one that was sent after it, and so reopened its list.
  for _ in 0..2 {
    world.now += day
    _ = world.finish()
  }

  expect world.has_no_gaps()

  // A reply that's exactly full offers no token, and may have been capped in silence.
  for request in world.requests() {
    expect request.gap.length() == granularity.seconds
    expect world.rows.count((_, row) => request.gap.has(row.stamp)) == jimma.cap
  }
}

test "a harvest comes to rest each day, though every token is refused" (
  events: [Event; 10],
  granularity: Granularity,
) {
  var world = World {
    campus: Campus { ..jimma, granularity, follow_tokens: true },
    sends_tokens: true,
  }

  for number in 0..12 { world.change(number, false) }
  for event in events { world.play(event) }
  world.now = (world.now / day + 4) * day + 12 * hour
  world.clock_offset = 0
  for _ in 0..100 {
    if world.requests().all(request => request.reason is :stuck(:full_step)) { break }
    world.now += 1
    world.refuse_tokens()
    for request in world.requests() {
      if request.page is none { world.deliver("any.xml", world.answer(request.range)) }
    }
  }

  expect world.requests().all(request => request.reason is :stuck(:full_step))
  expect world.has_no_gaps()
}

type DaysBack = Int where 3 <= it <= 50
type DaysUnseen = Int where 0 <= it <= 10

test "no record is missed once a reply has shown that the clock fell back" (
  before: [Fate; 3],
  days_back: DaysBack,
  days_unseen: DaysUnseen,
  is_sign_late: Bool,
  after: [Fate; 3],
  is_reversed: Bool,
) {
  var world = World { campus: jimma, sends_tokens: false, now: at("2026-03-01") }
  for fate in before {
    world.play(:fetch(fate, fate, fate))
    world.now += day
  }

  world.clock_offset = -days_back * day
  world.change(0, false)
  for number in 1..=days_unseen {
    world.now += day
    world.change(number, false)
  }

  sign: Fate = if is_sign_late { :late } else { :arrives }
  world.play(:fetch(sign, sign, sign))

  world.clock_offset = 0
  for fate in after {
    world.now += day
    world.play(:fetch(fate, fate, fate))
  }

  if is_reversed { world.late_replies.reverse() }
  for (file, text) in copy world.late_replies { world.deliver(file, text) }
  _ = world.finish()
  expect world.requests().is_empty()
  expect world.has_no_gaps()
}

type SmallCap = Int where 2 <= it <= 7
type DaysTheses = Int where 0 <= it <= 7

test "whatever caps were tried before, the true one leaves just the days that fill it" (
  days: [DaysTheses; 6],
  guesses: [SmallCap; 3],
  true_cap: SmallCap,
) {
  var world = World { campus: jimma, sends_tokens: false, true_cap }

  // The last day is full, so the catalog shows how much it can send.
  for count in days.map(count => Int(count)) + [true_cap] {
    for _ in 0..count { world.change(world.edits, false) }
    world.now += day
  }

  for cap in guesses.map(guess => Cap(guess)) + [true_cap, true_cap] {
    world.campus.cap = cap
    world.now += day
    _ = world.finish()
  }

  expect world.has_no_gaps()
  expect world.requests().size == days.count(count => count >= true_cap) + 1
}

test "a bulk upload is collected, down to single seconds" {
  var world = World { campus: Campus { ..jimma, granularity: :second }, sends_tokens: false }
  for number in 0..40 {
    world.change(number, false)
    world.now += number % 2
  }

  world.now += 3650 * day
  expect world.finish() <= 32
  expect world.requests().is_empty()
  expect world.harvest.catalog.versions.size == 40
}

test "one run with our own clock years ahead doesn't hold up later runs" {
  var world = World { campus: jimma, sends_tokens: false }
  too_far = world.answer(samples.range("2025-12-31", "2035-12-31"))
  _ = deliver(edit world.harvest, jimma, at("2036-01-01"), too_far)
  world.now += 30 * day
  expect world.finish() == 1
}
