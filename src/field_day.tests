// Crews work on a random town, and turn its valves, both as the server tells them to and on a
// whim, take positions back, and retry. After each step, the town's water is compared with what the
// server says of it.
import json { Json }
import random
import server/db
import server/scenarios { Reply, TestClient, kill, start }
import ./clients { add_user, admin, finish, is_conflict, report_leak, report_valve, turn, undo }
import ./model { Town }
import ./operations { Condition, Position }
import ./random_towns

// `street` is the two nodes between which its crew found the leak.
data Job { id: Int, main: Int, street: Set<Int>, valves: Set<Text> }
data Shutdown is Json { id: Int, status: Text }

// A position that can be taken back: where the valve was before it, and what has happened since.
type Event = stuck_open | stuck_closed | moved
data Sent { before: Position, since: List<Event> = [] }

// A position that a crew has sent under its own key, or an undo if `position` is none.
data Request { key: Text, valve: Text, position: Position? }
data Answered { request: Request, status: Int, body: Text }

type Day {
  rng: random.Rng,
  crew: TestClient,
  town: Town,
  jobs: List<Job> = [],
  finished: List<Job> = [],
  also_close: Set<Text> = Set(),  // what the latest step asked for
  moved: Set<Text> = Set(),  // by the latest step
  closed: Set<Text> = Set(),  // as the valves would be, if crews did just as they're told at once
  shut: Set<Text> = Set(),  // those that are known to be closed
  unsure: Set<Text> = Set(),  // those that may be open or closed
  stuck_open: Set<Text> = Set(),
  stuck_closed: Set<Text> = Set(),
  last_sent: Map<Text, Sent> = Map(),
  answered: List<Answered> = [],
  vouched: Set<Text> = Set(),  // those that a crew has called closed, since they last weren't
}

pub fn play(seed: u64, steps: Int) {
  var rng = random.new(seed)
  town = random_towns.new_town(edit rng)
  expect admin().put("/networks/town", town.body()).status() == 201

  var day = Day { rng, crew: add_user("crew", :crew), town }
  for _ in 0..steps {
    match day.rng.below(31) {
      0..=3 => day.find_leak()
      4..=6 => day.finish_job()
      7..=9 => day.try_valve()
      10..=14 => day.replace_town()
      15..=17 => day.turn_any_valve()
      18..=20 => day.close_a_list()
      21 => day.give_water_back()
      22..=25 => day.take_back()
      26..=27 => day.finish_wrong_job()
      28..=29 => day.retry_all()
      else => {
        kill()
        start([])
      }
    }

    day.check_vouched()
    day.check_jobs()
    day.check_outage()
  }
}

fn names(reply: Reply, path: Str) -> Set<Text> {
  listed = json.decode<List<Text>>(reply.json_at(path))
  expect Set.of(listed).size == listed.size
  Set.of(listed)
}

fn named_customers(reply: Reply) -> Set<Text> {
  (households, sites) = (names(reply, "affected.households"), names(reply, "affected.tanker_sites"))
  expect reply.int_at("affected.household_count") == households.size
  expect not households.has("clinic") and sites.all(site => site == "clinic")
  households.union(sites)
}

fn Day.closable(self) -> Set<Text> { Set.of(@town.valves()).difference(@stuck_open) }

fn Day.find_leak(edit self) {
  main = @rng.below(@town.pipes.size)
  reply = report_leak(@crew, "{main}")
  var valves = Set<Text>()
  if reply.text_at("status") == "enclosed" {
    valves = names(reply, "closing_list")
    expect valves == @town.nearest_valves(main, @closable())
  }

  @closed.add_all(valves)
  @jobs.push(Job { id: reply.int_at("id"), main, street: @town.street(main), valves })
}

fn Day.finish_job(edit self) {
  if @jobs.is_empty() { return }
  at = @rng.below(@jobs.size)
  done = @jobs.remove(at)
  reply = finish(@crew, done.id, "{done.main}")
  expect names(reply, "keep_closed") == done.valves.intersection(@needed())

  reopen = names(reply, "reopen")
  expect reopen == done.valves.difference(@needed())
  expect @jobs.all(job => not job.valves.has_any(reopen)) and not reopen.has_any(@stuck_closed)
  expect names(reply, "to_open") == reopen.intersection(@to_open())
  @closed.remove_all(reopen)
  @finished.push(done)
}

// The repair may be active or finished, and the main may be another's, nobody's or not in the town.
fn Day.finish_wrong_job(edit self) {
  jobs = @jobs + @finished
  if jobs.is_empty() { return }
  job = jobs[@rng.below(jobs.size)]
  main = @rng.below(@town.pipes.size + 1)
  if main != job.main {
    expect is_conflict(finish(@crew, job.id, "{main}"), "wrong_main")
  }
}

fn Day.try_valve(edit self) {
  // Most reports are about a valve that a crew has had to turn.
  valves = if @rng.below(3) > 0 { @closed.union(@stuck_open).keys() } else { @town.valves() }
  if valves.is_empty() { return }
  valve = valves[@rng.below(valves.size)]
  condition = [Condition.stuck_open, :stuck_open, :stuck_closed, :working][@rng.below(4)]
  reply = report_valve(@crew, valve, condition)

  if condition is :working and @stuck_closed.has(valve) { @leave(valve, :unknown) }

  // A report that's been replaced may have been a mistake, so it no longer vouches for anything.
  if @stuck_closed.has(valve) { @vouched.swap_remove(valve) }
  @stuck_open.swap_remove(valve)
  @stuck_closed.swap_remove(valve)
  @closed.swap_remove(valve)
  if condition is :stuck_open {
    @stuck_open.add(valve)
    @leave(valve, :open)
    @note(valve, :stuck_open)
  }

  if condition is :stuck_closed {
    @stuck_closed.add(valve)
    @vouched.add(valve)
    @leave(valve, :closed)
    @note(valve, :stuck_closed)
  }

  if condition is :stuck_closed or reply.json_at("valve.keep_closed") == "true" {
    @closed.add(valve)
  }

  shutdowns = json.decode<List<Shutdown>>(reply.json_at("outage.repairs"))
  @close_more(
    reply,
    shutdowns.filter(shutdown => shutdown.status == "cannot_isolate").map(shutdown => shutdown.id),
  )
  expect reply.json_at("outage") == @crew.get("/networks/town/outage").body
  expect reply.json_at("valve") == @crew.get("/networks/town/valves/{valve}").body
}

fn Day.leave(edit self, valve: Text, position: Position) {
  @unsure.swap_remove(valve)
  @shut.swap_remove(valve)
  if position is :closed { @shut.add(valve) }
  if position is :unknown { @unsure.add(valve) }
}

fn Day.position(self, valve: Text) -> Position {
  if @shut.has(valve) { :closed } else if @unsure.has(valve) { :unknown } else { :open }
}

fn Day.note(edit self, valve: Text, event: Event) {
  if edit @last_sent.get(valve) is some(sent) { sent.since.push(event) }
}

fn Request.send(self, crew: TestClient) -> Reply {
  keyed = crew.with_header("idempotency-key", @key)
  if @position is some(position) { turn(keyed, @valve, position) } else { undo(keyed, @valve) }
}

fn Day.send(edit self, valve: Text, position: Position?) -> Reply {
  request = Request { key: "key{@answered.size}", valve, position }
  reply = request.send(@crew)
  @answered.push(Answered { request, status: reply.status(), body: reply.body })
  reply
}

fn valve_rows() -> List<Text> { db.all<Text>("select valve::text from valve order by id") }

// Whatever has happened since, a retry changes nothing, and one that was refused is refused again.
fn Day.retry_all(self) {
  before = valve_rows()
  for first in @answered {
    again = first.request.send(@crew)
    expect valve_rows() == before
    if first.status != 200 {
      expect again.status() == first.status and again.body == first.body
    } else if @town.valves().has(first.request.valve) {
      expect again.status() == 200
      expect again.text_at("valve.position") == @position(first.request.valve).name
    } else {
      expect is_conflict(again, "already_done")
    }
  }
}

fn Day.turn_valve(edit self, valve: Text, position: Position) {
  reply = @send(valve, position)
  if position is :open and @jobs.any(job => job.valves.has(valve)) {
    expect is_conflict(reply, "in_use")
  } else if (position is :open and @stuck_closed.has(valve))
      or (position is :closed and @stuck_open.has(valve)) {
    expect is_conflict(reply, "stuck")
  } else {
    expect reply.status() == 200 and reply.text_at("valve.position") == position.name
    if position != @position(valve) { @last_sent[valve] = Sent { before: @position(valve) } }
    if position is :closed { @vouched.add(valve) }
    @leave(valve, position)
  }
}

fn Day.turn_any_valve(edit self) {
  valves = @town.valves()
  if valves.is_empty() { return }
  valve = valves[@rng.below(valves.size)]
  position = [Position.open, :closed][@rng.below(2)]
  @turn_valve(valve, position)
}

fn Sent.taken_back(self, now: Position) -> Position {
  var position = @before
  for event in @since {
    match event {
      :stuck_open => position = :open
      :stuck_closed => if position is :open { position = :closed }
      :moved => if position is :closed { position = :unknown }
    }
  }

  if position is :closed and now != :closed { :unknown } else { position }
}

fn Day.take_back(edit self) {
  // Most undos are of a valve that has something to take back.
  valves = if @rng.below(4) > 0 { @last_sent.keys() } else { @town.valves() }
  if valves.is_empty() { return }
  valve = valves[@rng.below(valves.size)]
  reply = @send(valve, none)
  if @last_sent.swap_remove(valve) is some(sent) {
    position = sent.taken_back(@position(valve))
    expect reply.status() == 200 and reply.text_at("valve.position") == position.name
    @leave(valve, position)
  } else {
    expect is_conflict(reply, "nothing_to_undo")
  }

  for id in @town.valves() {
    shown = @crew.get("/networks/town/valves/{id}")
    expect shown.text_at("position") == @position(id).name
    expect (shown.text_at("condition") == "stuck_open") == @stuck_open.has(id)
    expect (shown.text_at("condition") == "stuck_closed") == @stuck_closed.has(id)
  }
}

fn Day.close_a_list(edit self) {
  if @jobs.is_empty() { return }
  at = @rng.below(@jobs.size)
  for valve in @jobs[at].valves.difference(@shut) {
    @turn_valve(valve, :closed)
    @check_jobs()
  }
}

fn Day.give_water_back(edit self) {
  for valve in names(@crew.get("/networks/town/outage"), "to_open") { @turn_valve(valve, :open) }

  expect @needed().has_all(@shut.union(@unsure))
}

// The reply to a change is enough to act on: once its valves are closed, water reaches just the
// repairs that it warned of.
fn Day.close_more(edit self, reply: Reply, warned: [Int]) {
  @also_close = names(reply, "also_close")
  @closed.add_all(@also_close)

  wet = @town.wet_mains(@closed)
  expect warned == @jobs.filter(job => wet.has(job.main)).map(job => job.id)
}

// A valve that's moved may be a different one, so it's open until a crew is sent to close it. One
// that's stuck stays so.
fn Day.replace_town(edit self) {
  var town = copy @town
  for _ in 0..=@rng.below(2) { random_towns.alter(edit @rng, edit town) }

  reply = admin().put("/networks/town", town.body())
  valves = Set.of(town.valves())
  if not town.dry_customers(Set()).is_empty() {
    expect reply.status() == 400 and reply.text_at("code") == "invalid_network"
  } else if @jobs.any(
    job => town.street(job.main) != job.street or not valves.has_all(job.valves)
  ) {
    expect reply.status() == 409 and reply.text_at("code") == "in_use"
  } else {
    expect reply.status() == 200
    @moved = town.valves_moved_since(@town)
    @closed.remove_all(@moved.difference(@stuck_closed))
    @unsure = @unsure.union(@shut.intersection(@moved)).intersection(valves)
    @shut = @shut.difference(@moved).intersection(valves)
    @last_sent.retain((valve, _) => valves.has(valve))
    for valve in copy @moved { @note(valve, :moved) }

    @town = town
    @stuck_open.retain_all(valves)
    @stuck_closed.retain_all(valves)
    @closed.retain_all(valves)
    @close_more(reply, json.decode<List<Int>>(reply.json_at("cannot_isolate")))
    @check_jobs()
    expect json.decode<List<Int>>(reply.json_at("unsafe"))
      == @jobs.filter(job => not @is_safe(job)).map(job => job.id)
  }
}

// Whatever the step was, and whatever its rule says, each `closed` rests on a crew's word. This
// reads the database, since no one request shows every valve's position.
fn Day.check_vouched(edit self) {
  on_record = Set.of(db.all<Text>("select id from valve where position = 'closed'"))
  expect @vouched.has_all(on_record)
  @vouched = on_record
}

fn Day.check_jobs(edit self) {
  closable = @closable()
  replies = @jobs.map(job => @crew.get("/networks/town/repairs/{job.id}"))
  var to_visit = Set<Text>(), let_go = Set<Text>()
  for at, edit job in @jobs {
    can_isolate = not @town.wet_mains(closable).has(job.main)
    expect replies[at].text_at("status") == if can_isolate { "enclosed" } else { "cannot_isolate" }

    valves = names(replies[at], if can_isolate { "closing_list" } else { "keep_closed" })
    nearest = if can_isolate { @town.nearest_valves(job.main, closable) } else { Set() }
    narrows = can_isolate and @shut.has_all(nearest)
    expect valves
      == if narrows { nearest } else { job.valves.intersection(closable).union(nearest) }
    expect @town.wet_mains(valves).has(job.main) != can_isolate
    expect @town.wet_mains(@closed).has(job.main) != can_isolate
    if not can_isolate {
      expect names(replies[at], "fed_by") == @town.reservoirs_reached(job.main, closable)
      expect names(replies[at], "stuck_valves") == @town.valves_passed(job.main, closable)
    }

    to_visit.add_all(valves.difference(job.valves))
    to_visit.add_all(valves.intersection(@moved))
    let_go.add_all(job.valves.difference(valves))
    job.valves = valves
  }

  @closed.remove_all(let_go.difference(@needed()))
  expect @also_close == to_visit
  @also_close.clear()
  @moved.clear()

  for at, job in @jobs {
    dry_anyway = @town.dry_customers(@needed(except: job.id).union(@to_open()))
    but_for_it = @town.dry_customers(@closed.union(@to_open())).difference(dry_anyway)
    expect named_customers(replies[at]) == @town.dry_customers(job.valves).union(but_for_it)
    @check_digging(job, replies[at], "")
  }
}

// Whether its valves are all known to be closed, and it would be dry with every other one open.
fn Day.is_safe(self, job: Job) -> Bool {
  @shut.has_all(job.valves) and not @town.wet_mains(@shut).has(job.main)
}

fn Day.check_digging(self, job: Job, reply: Reply, prefix: Str) {
  expect names(reply, "{prefix}to_close") == job.valves.difference(@shut)
  expect reply.json_at("{prefix}safe_to_dig") == "{@is_safe(job)}"
}

// The valves that have a reason to be closed.
fn Day.needed(self, except: Int? = none) -> Set<Text> {
  var needed = copy @stuck_closed
  for job in @jobs {
    if except != job.id { needed.add_all(job.valves) }
  }

  needed
}

fn Day.to_open(self) -> Set<Text> { @shut.union(@unsure).difference(@needed()) }

fn Day.check_outage(self) {
  outage = @crew.get("/networks/town/outage")
  expect outage.int_at("repairs.size") == @jobs.size
  for at, job in @jobs {
    expect outage.int_at("repairs.{at}.id") == job.id
    @check_digging(job, outage, "repairs.{at}.")
    if @town.wet_mains(job.valves).has(job.main) {
      expect not outage.json_at("repairs.{at}").contains("closing_list")
    } else {
      expect names(outage, "repairs.{at}.closing_list") == job.valves
    }
  }

  may_be_closed = @closed.union(@shut).union(@unsure)
  expect names(outage, "closed_valves") == may_be_closed and @closed == @needed()
  expect names(outage, "to_open") == @to_open()
  expect named_customers(outage) == @town.dry_customers(may_be_closed)
}
