// Crews work on a random town, and turn its valves just as the server tells them to. After each
// step, the town's water is compared with what the server says of it.
import json { Json }
import random
import server/scenarios { Reply, TestClient, kill, start }
import ./clients { add_user, admin, finish, report_leak, report_valve }
import ./model { Town }
import ./operations { Condition }
import ./random_towns

data Job { id: Int, main: Int, valves: Set<Text> }
data Shutdown is Json { id: Int, status: Text }

type Day {
  rng: random.Rng,
  crew: TestClient,
  town: Town,
  jobs: List<Job> = [],
  also_close: Set<Text> = Set(),  // what the latest step asked for
  moved: Set<Text> = Set(),       // by the latest step
  closed: Set<Text> = Set(),      // as the valves really are
  stuck_open: Set<Text> = Set(),
  stuck_closed: Set<Text> = Set(),
}

pub fn play(seed: u64, steps: Int) {
  var rng = random.new(seed)
  town = random_towns.new_town(edit rng)
  expect admin().put("/networks/town", town.body()).status() == 201

  var day = Day { rng, crew: add_user("crew", :crew), town }
  for _ in 0..steps {
    match day.rng.below(16) {
      0..=3 => day.find_leak()
      4..=6 => day.finish_job()
      7..=9 => day.try_valve()
      10..=14 => day.replace_town()
      else => {
        kill()
        start([])
      }
    }

    day.check_jobs()
    day.check_outage()
  }
}

fn names(reply: Reply, path: Str) -> Set<Text> {
  listed = json.decode<List<Text>>(reply.json_at(path))
  expect Set.of(listed).size == listed.size
  Set.of(listed)
}

fn named_customers(reply: Reply) -> Set<Text> {
  (households, sites) = (names(reply, "affected.households"), names(reply, "affected.tanker_sites"))
  expect reply.int_at("affected.household_count") == households.size
  expect not households.has("clinic") and sites.all(site => site == "clinic")
  households.union(sites)
}

fn Day.closable(self) -> Set<Text> { Set.of(@town.valves()).difference(@stuck_open) }

fn Day.find_leak(edit self) {
  main = @rng.below(@town.pipes.size)
  reply = report_leak(@crew, "{main}")
  var valves = Set<Text>()
  if reply.text_at("status") == "enclosed" {
    valves = names(reply, "closing_list")
    expect valves == @town.nearest_valves(main, @closable())
  }

  @closed.add_all(valves)
  @jobs.push(Job { id: reply.int_at("id"), main, valves })
}

fn Day.finish_job(edit self) {
  if @jobs.is_empty() { return }
  at = @rng.below(@jobs.size)
  done = @jobs.remove(at)
  reply = finish(@crew, done.id)
  expect names(reply, "keep_closed") == done.valves.intersection(@needed())

  reopen = names(reply, "reopen")
  expect reopen == done.valves.difference(@needed())
  expect @jobs.all(job => not job.valves.has_any(reopen)) and not reopen.has_any(@stuck_closed)
  @closed.remove_all(reopen)
}

fn Day.try_valve(edit self) {
  // Most reports are about a valve that a crew has had to turn.
  valves = if @rng.below(3) > 0 { @closed.union(@stuck_open).keys() } else { @town.valves() }
  if valves.is_empty() { return }
  valve = valves[@rng.below(valves.size)]
  condition = [Condition.stuck_open, :stuck_open, :stuck_closed, :working][@rng.below(4)]
  reply = report_valve(@crew, valve, condition)

  @stuck_open.swap_remove(valve)
  @stuck_closed.swap_remove(valve)
  @closed.swap_remove(valve)
  if condition is :stuck_open { @stuck_open.add(valve) }
  if condition is :stuck_closed { @stuck_closed.add(valve) }
  if condition is :stuck_closed or reply.json_at("valve.keep_closed") == "true" {
    @closed.add(valve)
  }

  shutdowns = json.decode<List<Shutdown>>(reply.json_at("outage.repairs"))
  @close_more(
    reply,
    shutdowns.filter(shutdown => shutdown.status == "cannot_isolate").map(shutdown => shutdown.id),
  )
  expect reply.json_at("outage") == @crew.get("/networks/town/outage").body
  expect reply.json_at("valve") == @crew.get("/networks/town/valves/{valve}").body
}

// The reply to a change is enough to act on: once its valves are closed, water reaches just the
// repairs that it warned of.
fn Day.close_more(edit self, reply: Reply, warned: [Int]) {
  @also_close = names(reply, "also_close")
  @closed.add_all(@also_close)

  wet = @town.wet_mains(@closed)
  expect warned == @jobs.filter(job => wet.has(job.main)).map(job => job.id)
}

// A valve that's moved may be a different one, so it's open until a crew is sent to close it. One
// that's stuck stays so.
fn Day.replace_town(edit self) {
  var town = copy @town
  for _ in 0..=@rng.below(2) { random_towns.alter(edit @rng, edit town) }

  reply = admin().put("/networks/town", town.body())
  valves = Set.of(town.valves())
  if not town.dry_customers(Set()).is_empty() {
    expect reply.status() == 400 and reply.text_at("code") == "invalid_network"
  } else if @jobs.any(job => job.main >= town.pipes.size or not valves.has_all(job.valves)) {
    expect reply.status() == 409 and reply.text_at("code") == "in_use"
  } else {
    expect reply.status() == 200
    @moved = town.valves_moved_since(@town)
    @closed.remove_all(@moved.difference(@stuck_closed))
    @town = town
    @stuck_open.retain_all(valves)
    @stuck_closed.retain_all(valves)
    @closed.retain_all(valves)
    @close_more(reply, json.decode<List<Int>>(reply.json_at("cannot_isolate")))
  }
}

fn Day.check_jobs(edit self) {
  closable = @closable()
  replies = @jobs.map(job => @crew.get("/networks/town/repairs/{job.id}"))
  var to_visit = Set<Text>()
  for at, edit job in @jobs {
    can_isolate = not @town.wet_mains(closable).has(job.main)
    expect replies[at].text_at("status") == if can_isolate { "enclosed" } else { "cannot_isolate" }

    valves = names(replies[at], if can_isolate { "closing_list" } else { "keep_closed" })
    nearest = if can_isolate { @town.nearest_valves(job.main, closable) } else { Set() }
    expect valves == job.valves.intersection(closable).union(nearest)
    expect @town.wet_mains(valves).has(job.main) != can_isolate
    expect @town.wet_mains(@closed).has(job.main) != can_isolate
    if not can_isolate {
      expect names(replies[at], "fed_by") == @town.reservoirs_reached(job.main, closable)
      expect names(replies[at], "stuck_valves") == @town.valves_passed(job.main, closable)
    }

    to_visit.add_all(valves.difference(job.valves))
    to_visit.add_all(valves.intersection(@moved))
    job.valves = valves
  }

  expect @also_close == to_visit
  @also_close.clear()
  @moved.clear()

  for at, job in @jobs {
    but_for_it =
      @town.dry_customers(@closed).difference(@town.dry_customers(@needed(except: job.id)))
    expect named_customers(replies[at]) == @town.dry_customers(job.valves).union(but_for_it)
  }
}

// The valves that have a reason to be closed.
fn Day.needed(self, except: Int? = none) -> Set<Text> {
  var needed = copy @stuck_closed
  for job in @jobs {
    if except != job.id { needed.add_all(job.valves) }
  }

  needed
}

fn Day.check_outage(self) {
  outage = @crew.get("/networks/town/outage")
  expect outage.int_at("repairs.size") == @jobs.size
  for at, job in @jobs {
    expect outage.int_at("repairs.{at}.id") == job.id
    if @town.wet_mains(job.valves).has(job.main) {
      expect not outage.json_at("repairs.{at}").contains("closing_list")
    } else {
      expect names(outage, "repairs.{at}.closing_list") == job.valves
    }
  }

  expect names(outage, "closed_valves") == @closed and @closed == @needed()
  expect named_customers(outage) == @town.dry_customers(@closed)
}
