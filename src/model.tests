// A plain model of the whole server. This plays drawn histories on both, and compares them after
// each step. The model is written from NOTES.md, and numbers its days from March 1. The only rule
// that it takes from the app is `ascent.check`, which is proved.
import calls { Seen }
import time { Date }
import server/scenarios { Checkpoint, TestClient, checkpoint, kill, start, wait }
import ../share/ascent { Finding }
import ../share/examples { chumathang, delhi, hanle, hanle_without, leh, march, nyoma, village }
import ../share/mountain { Mountain, Stop, StopId }
import ../share/plan { Day, Nights, Plan }
import ../share/status { Status }
import ./account { joined, signed_in }
import ./approvals { ListedItinerary, VisitSummary }
import ./check_ins { ShownCheckIn, ShownNight }
import ./expected { Guest, Roster, Stage }
import ./itineraries { ShownItinerary, Version, cancels, fetched, registered, replan, seen_by }
import ./itinerary_mail { mails }
import ./main { play }
import ./overdue { writes_note }
import ./setup { open_site, set_mountain }

with scenarios

// ## What can happen

type Visitor = ann | bo | cy
type Way = by_nyoma | by_village | from_delhi | hasty | with_a_gap | direct

type Site =
  | usual
  | nyoma_shut
  | leh_shut
  | surveyed
  | stricter
  | renamed
  | lenient
  | in_china
  | stricter_in_china

table Way.nights(self) -> Nights {
  :by_nyoma   => [leh, leh, leh, chumathang, nyoma]
  :by_village => [leh, leh, leh, chumathang, village]
  :from_delhi => [delhi, leh, leh, leh, chumathang, nyoma]
  :hasty      => [leh, nyoma]
  :with_a_gap => [leh, none, leh, chumathang, nyoma]
  :direct     => []
}

fn Site.mountain(self) -> Mountain {
  var mountain = hanle()
  match self {
    :usual => {}
    :nyoma_shut => mountain = hanle_without([nyoma])
    :leh_shut => mountain = hanle_without([leh])
    :surveyed => for edit stop in mountain.stops { stop.altitude -= 10 }
    :stricter => mountain.policy.nightly_climb = 300
    :renamed => for edit stop in mountain.stops { stop.name = "New {stop.name}" }
    :lenient => mountain.policy.entry_altitude = 4_500
    :in_china => mountain.time_zone = :china
    :stricter_in_china => mountain = Mountain { ..Site.stricter.mountain(), time_zone: :china }
  }

  mountain
}

type Pick = Int where 0 <= it <= 5   // Which of the visits a step is about.
type Lead = Int where -1 <= it <= 3  // The days from today to the first night.
type Length = Int where 1 <= it <= 3
type Ago = Int where -1 <= it <= 4    // The days from a night to today.
type Shifts = Int where 1 <= it <= 9  // Of eight hours, so that the time zone can decide the date.

type Step =
  | register(Visitor, Way, Lead, Length)
  | reroute(Pick, Way, Length)
  | move(Pick, Lead)
  | cancel(Pick)
  | approve(Pick)
  | approve_all
  | approve_as_last_read(Pick)
  | approve_ticked(List<Pick>, reads_first: Bool)
  | send_back(Pick)
  | check_in(Pick, Ago, by_manager: Bool)
  | check_in_all
  | take_back(Pick)
  | note(Pick, stops_watching: Bool)
  | set_site(Site)
  | pass_time(Shifts)
  | next_day
  | restart

// ## The model

// Every stop that has ever been listed, as it last was, with the day on which it was taken off.
type Gazetteer = Map<StopId, (Stop, Int?)>

type Standing = undecided | sent_back | approved(Gazetteer) | canceled

data Trip { first_day: Int, nights: Nights, stay: Length }

data Visit {
  id: Text,
  visitor: Visitor,
  trip: Trip,
  standing: Standing = :undecided,
  last_read: Seen<Version>,
  has_changed_since: Bool = false,
  corrections: List<List<Date>> = [],
  has_warning: Bool = false,
  checked_days: List<Int> = [],
  was_ever_checked_in: Bool = false,
  is_watched: Bool = false,
  noted_day: Int? = none,
  is_mailed: Bool = false,
  mails: Int = 0,
}

data Model { mountain: Mountain, stops: Gazetteer, hours: Int = 9, visits: List<Visit> = [] }

fn date(day: Int) -> Date { march(1).plus_days(day) else panic("the days are few") }

fn Trip.arrival_day(self) -> Int { @first_day + @nights.size }
fn Trip.leaving_day(self) -> Int { @arrival_day() + @stay }

// Says where each night before `today` was spent.
fn Trip.past(self, today: Int) -> Map<Int, Text> {
  var past = Map<Int, Text>()
  places = @nights.map(night => "stop {night else 0}") + List.filled(@stay, Text("on site"))
  for i, place in places {
    if @first_day + i < today { past[@first_day + i] = place }
  }

  past
}

fn Trip.plan(self) -> Plan {
  Plan { first_night: date(@first_day), nights: @nights, nights_on_site: @stay }
}

fn Model.today(self) -> Int {
  (@hours * 60 + @mountain.time_zone.minutes_ahead) / (24 * 60)
}

fn Model.is_over(self, trip: Trip) -> Bool { trip.leaving_day() <= @today() }

fn Model.is_closed(self, visit: Visit) -> Bool {
  visit.standing is :canceled or @is_over(visit.trip)
}

fn Trip.stops(self, known: Gazetteer) -> List<Stop?> {
  List.filled_by(@nights.size, i => {
    (stop, taken_off) = try known.get(try @nights[i])
    if taken_off is some(day) and @first_day + i >= day { none } else { some(copy stop) }
  })
}

fn Model.findings(self, trip: Trip) -> List<Finding> {
  altitudes = trip.stops(@stops).map(stop => stop?.altitude)
  ascent.check(@mountain.policy, altitudes + [some(@mountain.altitude)])
}

fn Model.allows(self, trip: Trip) -> Bool { @findings(trip).all(it => it is :fine) }

fn Model.is_double_booked(self, visit: Visit) -> Bool {
  for day in visit.trip.first_day..visit.trip.leaving_day() {
    for other in @visits {
      is_rival =
        other.id != visit.id and other.visitor == visit.visitor and other.standing is :approved(_)
      if is_rival and other.trip.first_day <= day < other.trip.leaving_day() { return true }
    }
  }

  false
}

fn Model.status(self, visit: Visit) -> Status {
  if visit.standing is :canceled { return :canceled }
  is_over = @is_over(visit.trip)
  if visit.standing is :approved(_) {
    return if is_over { :completed } else { :approved }
  }

  if is_over { return :expired }
  if visit.standing is :sent_back { return :sent_back }
  if @findings(visit.trip).has(:missing) { return :incomplete }
  if @allows(visit.trip) { :awaiting } else { :breaks_policy }
}

// Says where the visitor is on each day, from their first night to the day that they leave.
fn Model.diary(self, visit: Visit) -> List<(Stage, Stop?)> {
  var stops = copy @stops
  if visit.standing is :approved(as_approved) and visit.trip.arrival_day() < @today() {
    stops = as_approved
  }

  var diary = List<(Stage, Stop?)>(), last_stop: Stop? = none
  for stop in visit.trip.stops(stops) {
    last_stop = stop
    diary.push((:on_the_way, last_stop))
  }

  diary.push((:arriving, last_stop))
  for _ in 1..visit.trip.stay { diary.push((:staying, none)) }
  diary.push((:leaving, none))
  diary
}

// No step comes between 10:00 in one zone and in another, so the clock alone says what's due.
fn Model.is_past_ten_on(self, day: Int) -> Bool {
  @hours * 60 + @mountain.time_zone.minutes_ahead >= (day * 24 + 10) * 60
}

// This is none unless they're overdue.
fn Model.unanswered_day(self, visit: Visit) -> Int? {
  if not visit.is_watched or visit.standing is :canceled { return none }
  if visit.noted_day is some(day) and not @is_past_ten_on(day + 1) { return none }
  for day in visit.trip.first_day..=visit.trip.arrival_day() {
    if @is_past_ten_on(day + 1) and not visit.checked_days.any(it => it >= day) { return day }
  }

  none
}

fn Model.latest_due_day(self, visit: Visit) -> Int? {
  first = try @unanswered_day(visit)
  for day in reverse first..=visit.trip.arrival_day() {
    if @is_past_ten_on(day + 1) { return day }
  }

  none
}

fn Model.summary(self, visit: Visit) -> VisitSummary {
  VisitSummary {
    id: visit.id,
    visitor: visit.visitor.name,
    purpose: "",
    first_night: date(visit.trip.first_day),
    arrival: date(visit.trip.arrival_day()),
    departure: date(visit.trip.leaving_day()),
    status: @status(visit),
  }
}

fn Model.listed(self, visit: Visit, revision: Int) -> ListedItinerary {
  var runs = List<(Stop, Int)>()
  for stop in visit.trip.stops(@stops).filter_map(it => it) {
    if runs.last()?.0 == stop { runs[runs.size - 1].1 += 1 } else { runs.push((stop, 1)) }
  }

  words = runs.map(((stop, nights)) => "{stop.name} ×{nights}".replace(" ×1", ""))
  way: Text = if words.is_empty() { "Direct" } else { words.join(" → ") }
  ListedItinerary {
    visit: @summary(visit),
    revision,
    way: if @status(visit) is :awaiting { way } else { "" },
    has_unread_correction: visit.has_warning,
  }
}

fn Model.roster(self, day: Int) -> Roster {
  var roster = Roster { date: date(day), expected: [], unapproved: [] }
  for visit in @visits.sorted_by(it => (it.visitor.name, it.id[..])) {
    if visit.standing is :canceled { continue }
    (stage, stop) = @diary(visit).get(day - visit.trip.first_day) else continue
    edit guests = if visit.standing is :approved(_) { roster.expected } else { roster.unapproved }
    is_checked_in = visit.checked_days.has(day)
    guests.push(Guest { visit: @summary(visit), stage, stop, is_checked_in })
  }

  roster
}

fn Visit.set(edit self, take standing: Standing) {
  @standing = standing
  @has_changed_since = true
  if @standing is :approved(_) { @is_watched = true }
  if @standing is :approved(_) | :sent_back { @has_warning = false }
}

// ## Taking a step in both

data People { manager: TestClient, visitors: List<TestClient> }

fn is_accepted<E>(call: fn() fails E) -> Bool {
  call() catch _ { return false }
  true
}

fn take_step(edit model: Model, people: People, step: Step) {
  match step {
    :register(visitor, way, lead, stay) => register(edit model, people, visitor, Trip {
      first_day: model.today() + lead,
      nights: way.nights(),
      stay,
    })
    :reroute(pick, way, stay) => if model.picked(pick) is some(i) {
      edit_visit(edit model, people, i, Trip { ..model.visits[i].trip, nights: way.nights(), stay })
    }
    :move(pick, lead) => if model.picked(pick) is some(i) {
      edit_visit(edit model, people, i, Trip {
        ..model.visits[i].trip,
        first_day: model.today() + lead,
      })
    }
    :cancel(pick) => if model.picked(pick) is some(i) { cancel(edit model, people, i) }
    :approve(pick) => if model.picked(pick) is some(i) {
      read(edit model.visits[i], people)
      approve(edit model, people, i)
    }
    :approve_all => for i in 0..model.visits.size {
      read(edit model.visits[i], people)
      approve(edit model, people, i)
    }
    :approve_as_last_read(pick) => if model.picked(pick) is some(i) {
      approve(edit model, people, i)
    }
    :approve_ticked(picks, reads_first) =>
      approve_ticked(edit model, people, picks.filter_map(it => model.picked(it)), reads_first)
    :send_back(pick) => if model.picked(pick) is some(i) { send_back(edit model, people, i) }
    :check_in(pick, ago, by_manager) => if model.picked(pick) is some(i) {
      check_in(edit model, people, i, model.today() - ago, by_manager)
    }
    :check_in_all => for i in 0..model.visits.size {
      check_in(edit model, people, i, model.today(), false)
    }
    :take_back(pick) => if model.picked(pick) is some(i) { take_back(edit model.visits[i], people) }
    :note(pick, stops_watching) => if model.picked(pick) is some(i) {
      note(edit model, people, i, stops_watching)
    }
    :set_site(site) => set_site(edit model, people, site.mountain())
    :pass_time(shifts) => pass(edit model, 8 * shifts)
    :next_day => pass(edit model, 24)
    :restart => {
      kill()
      start([])
    }
  }

  // A mail takes a few minutes, and only these steps give it any.
  for i in 0..model.visits.size {
    is_overdue = model.unanswered_day(model.visits[i]) is not none
    edit visit = model.visits[i]
    if not is_overdue {
      visit.is_mailed = false
    } else if step is :pass_time(_) | :next_day and not visit.is_mailed {
      visit.is_mailed = true
      visit.mails += 1
    }
  }
}

fn Model.picked(self, pick: Pick) -> Int? {
  if @visits.is_empty() { none } else { pick % @visits.size }
}

fn register(edit model: Model, people: People, visitor: Visitor, trip: Trip) {
  client = people.visitors[Int(visitor)]
  ahead = model.visits.count(it => it.visitor == visitor and not model.is_closed(it))
  if trip.first_day < model.today() or ahead >= 20 {
    expect registered(client, trip.plan()) fails e and e.kind is :invalid
    return
  }

  id = registered(client, trip.plan())
  model.visits.push(Visit { id, visitor, trip, last_read: seen_by(people.manager, id) })
}

fn edit_visit(edit model: Model, people: People, i: Int, trip: Trip) {
  visit = copy model.visits[i]
  open_day = model.today() + (if visit.checked_days.has(model.today()) { 1 } else { 0 })
  (said, says) = (visit.trip.past(open_day), trip.past(open_day))
  changed_days =
    Set.of(said.keys() + says.keys()).keys().filter(day => said.get(day) != says.get(day))
  may_edit = not model.is_closed(visit)
    and (changed_days.is_empty() or visit.corrections.size < 20)
    and not model.is_over(trip)
    and (trip.first_day >= model.today() or trip.first_day == visit.trip.first_day)
    and (trip.arrival_day() >= model.today() or trip.arrival_day() == visit.trip.arrival_day())
  client = people.visitors[Int(visit.visitor)]
  expect is_accepted(() => replan(client, visit.id, trip.plan())) == may_edit
  if may_edit and trip != visit.trip {
    model.visits[i].trip = trip
    model.visits[i].checked_days.retain(day => not changed_days.has(day))
    if not changed_days.is_empty() {
      model.visits[i].corrections.push(changed_days.sorted().map(day => date(day)))
      model.visits[i].has_warning = true
    }

    model.visits[i].set(:undecided)
  }
}

fn cancel(edit model: Model, people: People, i: Int) {
  visit = copy model.visits[i]
  (client, may_cancel) = (people.visitors[Int(visit.visitor)], not model.is_closed(visit))
  expect is_accepted(() => cancels(client, visit.id)) == may_cancel
  if not may_cancel { return }
  if visit.trip.first_day < model.today()
      or not visit.corrections.is_empty()
      or visit.was_ever_checked_in {
    model.visits[i].set(:canceled)
  } else {
    _ = model.visits.remove(i)
  }
}

fn read(edit visit: Visit, people: People) {
  visit.last_read = seen_by(people.manager, visit.id)
  visit.has_changed_since = false
}

fn Model.may_approve(self, visit: Visit) -> Bool {
  not visit.has_changed_since
    and not @is_closed(visit)
    and (visit.standing is :approved(_) or (@allows(visit.trip) and not @is_double_booked(visit)))
}

fn approve(edit model: Model, people: People, i: Int) {
  visit = copy model.visits[i]
  (is_approved, may_approve) = (visit.standing is :approved(_), model.may_approve(visit))
  approving = Server.approvals.approve(visit.last_read)
  expect is_accepted(() => people.manager.send(approving)) == may_approve
  if may_approve and not is_approved { model.visits[i].set(:approved(model.stops)) }
}

fn approve_ticked(edit model: Model, people: People, ticked: [Int], reads_first: Bool) {
  if reads_first {
    for i in ticked { read(edit model.visits[i], people) }
  }

  approving =
    Server.approvals.approve_each(Seen.of(ticked.map(i => model.visits[i].last_read.value)))
  var approved = List<Text>(), already_approved = List<Text>(), refused = List<Text>()
  for i in ticked {
    if model.visits[i].standing is :approved(_) {
      already_approved.push(model.visits[i].id)
    } else if model.may_approve(model.visits[i]) {
      model.visits[i].set(:approved(model.stops))
      approved.push(model.visits[i].id)
    } else {
      refused.push(model.visits[i].id)
    }
  }

  tally = people.manager.send(approving)
  expect tally.approved == approved and tally.refused.map(it => it.id) == refused
  expect tally.already_approved == already_approved
}

fn send_back(edit model: Model, people: People, i: Int) {
  read(edit model.visits[i], people)
  may_send_back = not model.is_closed(model.visits[i])
  sending = Server.approvals.send_back(model.visits[i].last_read, "Think again.")
  expect is_accepted(() => people.manager.send(sending)) == may_send_back
  if may_send_back { model.visits[i].set(:sent_back) }
}

fn check_in(edit model: Model, people: People, i: Int, day: Int, by_manager: Bool) {
  visit = copy model.visits[i]
  has_place = model.diary(visit).get(day - visit.trip.first_day)
    is some((:on_the_way, some(_)) | (:arriving, _))
  is_repeat = visit.checked_days.has(day)
  may_check_in =
    visit.standing is not :canceled and day <= model.today() and (has_place or is_repeat)
  client = if by_manager { people.manager } else { people.visitors[Int(visit.visitor)] }
  place = visit.trip.plan().place_on(date(day))
  adding = Server.check_ins.add(Seen.of(ShownNight { id: visit.id, date: date(day), place }))
  expect is_accepted(() => client.send(adding)) == may_check_in
  if may_check_in and not is_repeat {
    model.visits[i] = Visit {
      ..visit,
      checked_days: visit.checked_days + [day],
      was_ever_checked_in: true,
      is_watched: true,
    }
  }
}

// This takes back the check-in that was made last.
fn take_back(edit visit: Visit, people: People) {
  check_in = fetched(people.manager, visit.id).check_ins.last() else return
  taking_back = Server.check_ins.take_back(Seen.of(ShownCheckIn { id: visit.id, check_in }))
  may_take_back = visit.standing is not :canceled
  expect is_accepted(() => people.manager.send(taking_back)) == may_take_back
  if may_take_back { _ = visit.checked_days.pop() }
}

fn note(edit model: Model, people: People, i: Int, stops_watching: Bool) {
  is_overdue = model.unanswered_day(model.visits[i]) is not none
  expect is_accepted(
    () => writes_note(people.manager, model.visits[i].id, stops_watching: stops_watching)
  ) == is_overdue
  if is_overdue {
    model.visits[i].noted_day = model.today()
    model.visits[i].is_watched = not stops_watching
  }
}

// The manager's preview has to name just those who then lose their approval.
fn set_site(edit model: Model, people: People, mountain: Mountain) {
  if Model { ..model, mountain }.today() < model.today() {
    expect set_mountain(people.manager, mountain) fails e and e.kind is :invalid
    return
  }

  previewed = people.manager.send(Server.setup.at_risk(mountain)).map(it => it.id)
  set_mountain(people.manager, mountain)
  listed_before = copy model.mountain.stops
  model.mountain = mountain
  for stop in listed_before { model.stops[stop.id] = (stop, model.today()) }
  for stop in mountain.stops { model.stops[stop.id] = (stop, none) }
  var withdrawn = List<Text>()
  for i in 0..model.visits.size {
    visit = copy model.visits[i]
    if visit.standing is :approved(_)
        and visit.trip.arrival_day() >= model.today()
        and not model.allows(visit.trip) {
      model.visits[i].set(:undecided)
      withdrawn.push(visit.id)
    }
  }

  expect previewed.sorted() == withdrawn.sorted()
}

fn pass(edit model: Model, hours: Int) {
  wait(1h * hours)
  model.hours += hours
}

// ## Comparing them

fn compare(model: Model, people: People) {
  today = model.today()

  // Last week is asked for by its last day, and next week by its first.
  weeks: [(Day?, Int)] = [(date(today - 1), today - 7), (none, today), (date(today + 7), today + 7)]
  for (asked, first_day) in weeks {
    shown = people.manager.send(Server.expected.week(asked))
    expect shown.today == date(today) and shown.days.size == 7
    for i, shown_day in shown.days { expect shown_day == model.roster(first_day + i) }
  }

  rows = model.visits
    .map(visit => model.listed(visit, fetched(people.manager, visit.id).version.revision))
    .sorted_by(it => it.visit.id[..])
  expect people.manager.send(Server.approvals.list()) == rows
  expect people.manager.send(Server.approvals.count_waiting())
    == rows.count(it => it.visit.status is :awaiting)
  for visitor in Visitor.all {
    own = people.visitors[Int(visitor)].send(Server.itineraries.mine())
    expect own
        .map(it => (it.version.id, it.plan, it.status, corrections_in(it)))
        .sorted_by(it => it.0[..])
      == model.visits
        .filter(it => it.visitor == visitor)
        .map(it => (it.id, it.trip.plan(), model.status(it), it.corrections))
        .sorted_by(it => it.0[..])
  }
}

fn compare_overdue(model: Model, people: People, since: Checkpoint) {
  in_order =
    model.visits.sorted_by(it => (model.unanswered_day(it) else 0, it.visitor.name, it.id[..]))
  expected = in_order.filter_map(it => {
    (it.id, date(try model.unanswered_day(it)), it.checked_days.max().map(day => Day(date(day))))
  })

  listed = people.manager.send(Server.overdue.list())
  expect listed.map(it => (it.id, it.unanswered, it.last_check_in?.date)) == expected
  expect people.manager.send(Server.overdue.count()) == expected.size
  for visit in model.visits {
    expect fetched(people.manager, visit.id).latest_due_night
      == model.latest_due_day(visit).map(day => date(day))
    for name in ["dolma", visit.visitor.name] {
      expect mails(since, to: name, about: visit.id, saying: "overdue") == visit.mails
    }
  }
}

fn corrections_in(shown: ShownItinerary) -> List<List<Date>> {
  corrections = shown.history.filter(entry => entry.happening is :corrected)
  corrections.map(entry => entry.corrected_nights.map(night => night.date))
}

// Every history begins with people on the road, so that even a short one has something to upset.
// Ann's second visit shares nights with her first, so it's left waiting.
const opening: List<Step> = [
  :register(:bo, :by_nyoma, 0, 1),
  :register(:ann, :by_village, 1, 3),
  :register(:ann, :by_nyoma, 3, 2),
  :register(:cy, :by_nyoma, 3, 2),
  :approve_all,
  :pass_time(9),
]

fn play_history(steps: [Step]) {
  play(() => {
    var people = People { manager: open_site(), visitors: Visitor.all.map(it => joined(it.name)) }
    var model = Model { mountain: hanle(), stops: Map.of(hanle().stops, it => (it.id, (it, none))) }
    since = checkpoint()
    for step in opening { take_step(edit model, people, step) }
    for step in steps {
      take_step(edit model, people, step)

      // A long history would outlast their sessions.
      if step is :pass_time(_) | :next_day {
        people = People {
          manager: signed_in("Dolma"),
          visitors: Visitor.all.map(it => signed_in(it.name)),
        }
      }

      compare(model, people)
      compare_overdue(model, people, since)
    }
  })
}

test "the server agrees with a plain model after each step" (steps: [Step; 30]) {
  set_time_limit(5m)
  play_history(steps)
}

// Drawn histories seldom get here. It's 17:00 UTC on Bo's arrival day, so in China he has arrived.
// Going back to India's time is then refused.
test "a new time zone decides who has arrived, in the same save that changes the policy" {
  play_history([:pass_time(7), :set_site(:stricter_in_china), :set_site(:stricter)])
}

test "a stop that closes twice counts until the second time, as it was then" {
  play_history([
    :set_site(:leh_shut), :next_day, :set_site(:renamed), :approve_all, :next_day,
    :set_site(:leh_shut), :restart, :set_site(:nyoma_shut), :approve_all,
  ])
}

test "check-ins, notes and corrections start and end being overdue, with a mail each time" {
  play_history([
    :check_in_all, :next_day, :take_back(0), :next_day, :note(0, false), :note(1, true), :next_day,
    :check_in(1, 1, true), :reroute(1, :from_delhi, 1), :pass_time(9), :cancel(1), :pass_time(9),
  ])
}

test "a party is approved in the order that it was ticked, and only as it was read" {
  play_history([
    :send_back(1),
    :reroute(0, :from_delhi, 1),
    :move(3, 2),
    :approve_ticked([0, 3], false),
    :approve_ticked([2, 1, 0, 0], true),
  ])
}
