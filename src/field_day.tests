// Crews work on a random town, and turn its valves, both as the server tells them to and on a
// whim, take positions back, and retry. Each step is drawn, sent to the server and taken in the
// model, and then all that the server says is compared with the model.
import json { Json }
import random { Rng }
import server/db
import server/scenarios { Reply, TestClient, kill, start }
import ./clients {
  add_user, admin, finish, is_conflict, report_leak, report_valve, show_outage, show_repair, turn,
  undo,
}
import ./field_model { Job, ListChanges, Model }
import ./model { Town }
import ./operations { Condition, Position }
import ./random_towns

// A position that a crew has sent under its own key, or an undo if `position` is none.
data Request { key: Text, valve: Text, position: Position? }
data Answered { request: Request, status: Int, body: Text }

type Day {
  crew: TestClient,
  model: Model,
  answered: List<Answered> = [],

  // The next two don't follow the model's rules, so they can show harm that those would allow.
  // These valves would be closed if crews did at once what each reply told them to, and no more.
  closed_as_told: Set<Text> = Set(),
  // A crew has called each of these closed, or stuck closed, since the database last had it as
  // anything else.
  called_closed: Set<Text> = Set(),
}

pub fn play(seed: u64, steps: Int) {
  var rng = random.new(seed)
  town = random_towns.new_town(edit rng)
  expect admin().put("/networks/town", town.body()).status() == 201

  var day = Day { crew: add_user("crew", :crew), model: Model(town) }
  for _ in 0..steps {
    if draw_step(edit rng, day) is some(step) { day.run(step) }

    closed = closed_in_database()
    expect day.called_closed.has_all(closed)  // Each `closed` rests on a crew's word.
    day.called_closed = closed

    day.check_jobs()
    day.check_outage()
  }
}

// No one request shows every valve's position.
fn closed_in_database() -> Set<Text> {
  Set.of(db.all<Text>("select id from valve where position = 'closed'"))
}

// ## Drawing a step

type Step =
  | find_leak(Int)
  | finish(Job)
  | finish_in_wrong_main(Job, Int)
  | report(Text, Condition)
  | replace_town(Town)
  | turn(Text, Position)
  | close_list(Job)
  | give_water_back
  | take_back(Text)
  | retry_all
  | restart

// Returns none if the step that it chose has nothing to work on.
fn draw_step(edit rng: Rng, day: Day) -> Step? {
  (model, town) = (day.model, day.model.town)
  match rng.below(31) {
    0..=3 => :find_leak(rng.below(town.pipes.size))
    4..=6 => :finish(try rng.choice(model.jobs))
    7..=9 => draw_report(edit rng, day)
    10..=14 => :replace_town(draw_replacement(edit rng, town))
    15..=17 => draw_turn(edit rng, town)
    18..=20 => :close_list(try rng.choice(model.jobs))
    21 => :give_water_back
    22..=25 => draw_undo(edit rng, model)
    26..=27 => draw_wrong_finish(edit rng, model)
    28..=29 => :retry_all
    else => :restart
  }
}

// Most reports are about a valve that a crew has had to turn.
fn draw_report(edit rng: Rng, day: Day) -> Step? {
  tried = day.closed_as_told.union(day.model.stuck_open()).keys()
  valves = if rng.below(3) > 0 { tried } else { day.model.town.valves() }
  valve = try rng.choice(valves)
  :report(valve, [Condition.stuck_open, :stuck_open, :stuck_closed, :working][rng.below(4)])
}

fn draw_replacement(edit rng: Rng, take town: Town) -> Town {
  for _ in 0..=rng.below(2) { random_towns.alter(edit rng, edit town) }

  town
}

fn draw_turn(edit rng: Rng, town: Town) -> Step? {
  valves = town.valves()
  valve = try rng.choice(valves)
  :turn(valve, [Position.open, :closed][rng.below(2)])
}

// Most undos are of a valve that has something to take back.
fn draw_undo(edit rng: Rng, model: Model) -> Step? {
  sent = model.valves_where(it => it.last_sent is not none).keys()
  valves = if rng.below(4) > 0 { sent } else { model.town.valves() }
  :take_back(try rng.choice(valves))
}

// The repair may be active or finished, and the main may be another's, nobody's or not in the town.
fn draw_wrong_finish(edit rng: Rng, model: Model) -> Step? {
  jobs = model.jobs + model.finished
  job = try rng.choice(jobs)
  main = rng.below(model.town.pipes.size + 1)
  if main == job.main { none } else { :finish_in_wrong_main(job, main) }
}

// ## Taking a step
// Each of these sends its request, takes the step in the model, and has the crews obey the reply.

fn Day.run(edit self, step: Step) {
  match step {
    :find_leak(main) => @find_leak(main)
    :finish(job) => @finish_job(job)
    :finish_in_wrong_main(job, main) => check_refusal(finish(@crew, job.id, "{main}"), "wrong_main")
    :report(valve, condition) => @report(valve, condition)
    :replace_town(town) => @replace_town(town)
    :turn(valve, position) => @turn_valve(valve, position)
    :close_list(job) => @close_list(job)
    :give_water_back => @give_water_back()
    :take_back(valve) => @take_back(valve)
    :retry_all => @check_retries()
    :restart => {
      kill()
      start([])
    }
  }
}

fn Day.find_leak(edit self, main: Int) {
  reply = report_leak(@crew, "{main}")
  job = @model.start_job(reply.int_at("id"), main)
  @check_list(job, reply)
  if reply.text_at("status") == "enclosed" { @closed_as_told.add_all(names(reply, "closing_list")) }
}

fn Day.finish_job(edit self, job: Job) {
  reply = finish(@crew, job.id, "{job.main}")
  @model.finish_job(job)
  @check_finished(job, reply)
  @closed_as_told.remove_all(names(reply, "reopen"))
}

fn Day.report(edit self, valve: Text, condition: Condition) {
  reply = report_valve(@crew, valve, condition)

  // A report that's been replaced may have been a mistake, so it no longer counts as a crew's word.
  if @model.stuck_closed().has(valve) { @called_closed.swap_remove(valve) }
  if condition is :stuck_closed { @called_closed.add(valve) }

  changes = @model.report(valve, condition)
  @check_reported(valve, reply)

  @closed_as_told.swap_remove(valve)
  if condition is :stuck_closed or reply.json_at("valve.keep_closed") == "true" {
    @closed_as_told.add(valve)
  }

  @obey(changes, names(reply, "also_close"), warned: unisolated_in_outage(reply))
}

fn Day.replace_town(edit self, town: Town) {
  reply = admin().put("/networks/town", town.body())
  if @model.replacement_refusal(town) is some(code) { return check_refusal(reply, code) }

  moved = town.valves_moved_since(@model.town)
  changes = @model.replace_town(town)
  @check_replaced(reply)

  // A valve that has moved may be a different one, so it's open until a crew is sent to close it.
  // One that's stuck stays so.
  @closed_as_told.remove_all(moved.difference(@model.stuck_closed()))
  @closed_as_told.retain_all(Set.of(town.valves()))
  @obey(changes, names(reply, "also_close"), warned: ids(reply, "cannot_isolate"))
}

fn Day.turn_valve(edit self, valve: Text, position: Position) {
  reply = @send(valve, position)
  if @model.turn_refusal(valve, position) is some(code) { return check_refusal(reply, code) }

  if position is :closed { @called_closed.add(valve) }
  changes = @model.turn(valve, position)
  @check_position(valve, reply)
  @obey(changes, also_close: Set(), warned: unisolated_in_outage(reply))
}

fn Day.take_back(edit self, valve: Text) {
  reply = @send(valve, none)
  if @model.undo_refusal(valve) is some(code) {
    check_refusal(reply, code)
  } else {
    changes = @model.take_back(valve)
    @check_position(valve, reply)
    @obey(changes, also_close: Set(), warned: unisolated_in_outage(reply))
  }

  @check_every_valve()
}

fn Day.close_list(edit self, job: Job) {
  for valve in job.valves.difference(@model.closed()) {
    @turn_valve(valve, :closed)
    @check_jobs()
  }
}

fn Day.give_water_back(edit self) {
  for valve in names(show_outage(@crew), "to_open") { @turn_valve(valve, :open) }

  expect @model.to_open().is_empty()
}

// Crews close what a reply asks for, and then open the valves that nobody needs any more.
fn Day.obey(edit self, changes: ListChanges, also_close: Set<Text>, warned: [Int]) {
  expect also_close == changes.to_visit
  @closed_as_told.add_all(also_close)
  @check_warned(warned)
  @closed_as_told.remove_all(changes.let_go.difference(@model.needed()))
}

// Sends a position or an undo under a new key, and keeps it to be retried.
fn Day.send(edit self, valve: Text, position: Position?) -> Reply {
  request = Request { key: "key{@answered.size}", valve, position }
  reply = request.send(@crew)
  @answered.push(Answered { request, status: reply.status(), body: reply.body })
  reply
}

fn Request.send(self, crew: TestClient) -> Reply {
  keyed = crew.with_header("idempotency-key", @key)
  if @position is some(position) { turn(keyed, @valve, position) } else { undo(keyed, @valve) }
}

// ## Reading a reply

data Shutdown is Json { id: Int, status: Text }

fn ids(reply: Reply, path: Str) -> List<Int> { json.decode<List<Int>>(reply.json_at(path)) }

fn unisolated_in_outage(reply: Reply) -> List<Int> {
  shutdowns = json.decode<List<Shutdown>>(reply.json_at("outage.repairs"))
  shutdowns.filter(shutdown => shutdown.status == "cannot_isolate").map(shutdown => shutdown.id)
}

fn names(reply: Reply, path: Str) -> Set<Text> {
  listed = json.decode<List<Text>>(reply.json_at(path))
  expect Set.of(listed).size == listed.size
  Set.of(listed)
}

fn named_customers(reply: Reply) -> Set<Text> {
  (households, sites) = (names(reply, "affected.households"), names(reply, "affected.tanker_sites"))
  expect reply.int_at("affected.household_count") == households.size
  expect not households.has("clinic") and sites.all(site => site == "clinic")
  households.union(sites)
}

// ## Checks
// None of these changes the day or its model.

fn check_refusal(reply: Reply, code: Str) {
  expect reply.status() == if code == "invalid_network" { 400 } else { 409 }
  expect reply.text_at("code") == code
}

fn Day.check_finished(self, job: Job, reply: Reply) {
  expect names(reply, "keep_closed") == job.valves.intersection(@model.needed())

  reopen = names(reply, "reopen")
  expect reopen == job.valves.difference(@model.needed())
  expect @model.jobs.all(other => not other.valves.has_any(reopen))
  expect not reopen.has_any(@model.stuck_closed())
  expect names(reply, "to_open") == reopen.intersection(@model.to_open())
}

fn Day.check_reported(self, valve: Text, reply: Reply) {
  expect reply.json_at("outage") == show_outage(@crew).body
  expect reply.json_at("valve") == @crew.get("/networks/town/valves/{valve}").body
}

fn Day.check_replaced(self, reply: Reply) {
  expect reply.status() == 200
  expect ids(reply, "unsafe")
    == @model.jobs.filter(job => not @model.is_safe(job)).map(job => job.id)
}

fn Day.check_position(self, valve: Text, reply: Reply) {
  expect reply.status() == 200
  expect reply.text_at("valve.position") == @model.valves[valve].position.name
}

// The reply to a change is enough to act on: once its valves are closed, water reaches just the
// repairs that it warned of.
fn Day.check_warned(self, warned: [Int]) {
  wet = @model.town.wet_mains(@closed_as_told)
  expect warned == @model.jobs.filter(job => wet.has(job.main)).map(job => job.id)
  @check_isolated()
}

// Crews who do as they're told keep the water from every leak that can be isolated.
fn Day.check_isolated(self) {
  (wet, always_wet) = (@model.town.wet_mains(@closed_as_told), @model.always_wet())
  expect @model.jobs.all(job => wet.has(job.main) == always_wet.has(job.main))
}

fn Day.check_every_valve(self) {
  for id, state in @model.valves {
    shown = @crew.get("/networks/town/valves/{id}")
    expect shown.text_at("position") == state.position.name
    expect shown.text_at("condition") == state.condition.name
  }
}

fn valve_rows() -> List<Text> { db.all<Text>("select valve::text from valve order by id") }

// Whatever has happened since, a retry changes nothing, and one that was refused is refused again.
fn Day.check_retries(self) {
  before = valve_rows()
  for first in @answered {
    again = first.request.send(@crew)
    expect valve_rows() == before
    if first.status != 200 {
      expect again.status() == first.status and again.body == first.body
    } else if @model.valves.has(first.request.valve) {
      @check_position(first.request.valve, again)
    } else {
      expect is_conflict(again, "already_done")
    }
  }
}

fn Day.check_jobs(self) {
  for job in @model.jobs {
    reply = show_repair(@crew, job.id)
    @check_list(job, reply)
    @check_affected(job, reply)
    @check_digging(job, reply, "")
  }

  @check_isolated()
}

fn Day.check_list(self, job: Job, reply: Reply) {
  (town, closable, can_isolate) = (@model.town, @model.closable(), @model.can_isolate(job.main))
  expect reply.text_at("status") == if can_isolate { "enclosed" } else { "cannot_isolate" }

  listed = names(reply, if can_isolate { "closing_list" } else { "keep_closed" })
  expect listed == job.valves
  expect town.wet_mains(listed).has(job.main) != can_isolate
  if not can_isolate {
    expect names(reply, "fed_by") == town.reservoirs_reached(job.main, closable)
    expect names(reply, "stuck_valves") == town.valves_passed(job.main, closable)
  }
}

fn Day.check_affected(self, job: Job, reply: Reply) {
  (town, to_open) = (@model.town, @model.to_open())
  dry_anyway = town.dry_customers(@model.needed(except: job.id).union(to_open))
  but_for_it = town.dry_customers(@closed_as_told.union(to_open)).difference(dry_anyway)
  expect named_customers(reply) == town.dry_customers(job.valves).union(but_for_it)
}

fn Day.check_digging(self, job: Job, reply: Reply, prefix: Str) {
  expect names(reply, "{prefix}to_close") == job.valves.difference(@model.closed())
  expect reply.json_at("{prefix}safe_to_dig") == "{@model.is_safe(job)}"
}

fn Day.check_outage(self) {
  outage = show_outage(@crew)
  expect outage.int_at("repairs.size") == @model.jobs.size
  for at, job in @model.jobs {
    expect outage.int_at("repairs.{at}.id") == job.id
    @check_digging(job, outage, "repairs.{at}.")
    if @model.town.wet_mains(job.valves).has(job.main) {
      expect not outage.json_at("repairs.{at}").contains("closing_list")
    } else {
      expect names(outage, "repairs.{at}.closing_list") == job.valves
    }
  }

  may_be_closed = @closed_as_told.union(@model.not_open())
  expect names(outage, "closed_valves") == may_be_closed and @closed_as_told == @model.needed()
  expect names(outage, "to_open") == @model.to_open()
  expect named_customers(outage) == @model.town.dry_customers(may_be_closed)
}
