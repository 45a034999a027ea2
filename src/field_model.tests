// What the service should have on record of a town, written from NOTES.md and README.md. It calls
// none of the service's code, and never sees a reply.
import ./model { Town }
import ./operations { Condition, Position }

// `street` is the two nodes between which its crew found the leak.
pub data Job { id: Int, main: Int, street: Set<Int>, valves: Set<Text> }

// A position that can be taken back: where the valve was before it, and what has happened since.
pub data Sent { before: Position, since: List<Event> = [] }
pub type Event = stuck_open | stuck_closed | moved

pub data ValveState {
  condition: Condition = :working,
  position: Position = :open,
  last_sent: Sent? = none,
}

// `valves` has each of the town's valves, and no others.
pub data Model {
  town: Town,
  valves: Map<Text, ValveState>,
  jobs: List<Job> = [],
  finished: List<Job> = [],
}

// What a step did to the active jobs' lists.
pub data ListChanges {
  to_visit: Set<Text> = Set(),  // valves that a job gained, and those of its own that moved
  let_go: Set<Text> = Set(),
}

pub fn Model.new(take town: Town) -> Model {
  valves = Map.of(town.valves(), id => (id, ValveState {}))
  Model { town, valves }
}

// ## Questions

pub fn Model.valves_where(self, matches: fn(ValveState) -> Bool) -> Set<Text> {
  Set.of(@valves.keys().filter(id => matches(@valves[id])))
}

pub fn Model.closed(self) -> Set<Text> { @valves_where(it => it.position is :closed) }
pub fn Model.not_open(self) -> Set<Text> { @valves_where(it => it.position != :open) }
pub fn Model.closable(self) -> Set<Text> { @valves_where(it => it.condition != :stuck_open) }
pub fn Model.stuck_open(self) -> Set<Text> { @valves_where(it => it.condition is :stuck_open) }
pub fn Model.stuck_closed(self) -> Set<Text> { @valves_where(it => it.condition is :stuck_closed) }

// The valves that have a reason to be closed.
pub fn Model.needed(self, except: Int? = none) -> Set<Text> {
  var needed = @stuck_closed()
  for job in @jobs {
    if except != job.id { needed.add_all(job.valves) }
  }

  needed
}

pub fn Model.to_open(self) -> Set<Text> { @not_open().difference(@needed()) }

// The mains that no valves can isolate.
pub fn Model.always_wet(self) -> Set<Int> { @town.wet_mains(@closable()) }
pub fn Model.can_isolate(self, main: Int) -> Bool { not @always_wet().has(main) }

// Whether its valves are all known to be closed, and it would be dry with every other one open.
pub fn Model.is_safe(self, job: Job) -> Bool {
  @closed().has_all(job.valves) and not @town.wet_mains(@closed()).has(job.main)
}

// ## Refusals
// Each returns the code of the error, or none if the step has to succeed.

pub fn Model.turn_refusal(self, valve: Text, position: Position) -> Text? {
  if position is :open and @jobs.any(job => job.valves.has(valve)) { return "in_use" }
  match (@valves[valve].condition, position) {
    (:stuck_closed, :open) | (:stuck_open, :closed) => "stuck"
    else => none
  }
}

pub fn Model.undo_refusal(self, valve: Text) -> Text? {
  if @valves[valve].last_sent is none { "nothing_to_undo" } else { none }
}

pub fn Model.replacement_refusal(self, town: Town) -> Text? {
  if not town.dry_customers(Set()).is_empty() { return "invalid_network" }
  valves = Set.of(town.valves())
  if @jobs.any(job => town.street(job.main) != job.street or not valves.has_all(job.valves)) {
    return "in_use"
  }

  none
}

// ## Steps

pub fn Model.start_job(edit self, id: Int, main: Int) -> Job {
  var job = Job { id, main, street: @town.street(main), valves: Set() }
  job.valves = @updated_list(job)
  @jobs.push(job)
  job
}

pub fn Model.finish_job(edit self, job: Job) {
  @jobs.retain(other => other.id != job.id)
  @finished.push(job)
}

pub fn Model.report(edit self, valve: Text, condition: Condition) -> ListChanges {
  edit state = @valves[valve]
  match condition {
    :working => if state.condition is :stuck_closed { state.position = :unknown }
    :stuck_open => {
      state.position = :open
      state.note(:stuck_open)
    }
    :stuck_closed => {
      state.position = :closed
      state.note(:stuck_closed)
    }
  }

  state.condition = condition
  @update_lists()
}

pub fn Model.turn(edit self, valve: Text, position: Position) -> ListChanges {
  edit state = @valves[valve]
  if position != state.position { state.last_sent = Sent { before: state.position } }
  state.position = position
  @update_lists()
}

pub fn Model.take_back(edit self, valve: Text) -> ListChanges {
  edit state = @valves[valve]
  sent = state.last_sent.take() else panic("that undo should have been refused")
  state.position = sent.taken_back(state.position)
  @update_lists()
}

pub fn Model.replace_town(edit self, take town: Town) -> ListChanges {
  moved = town.valves_moved_since(@town)
  @valves = Map.of(town.valves(), id => (id, @valves.get(id) else ValveState {}))
  for valve in moved {
    edit state = @valves[valve]
    if state.position is :closed { state.position = :unknown }
    state.note(:moved)
  }

  @town = town
  @update_lists(moved)
}

fn ValveState.note(edit self, event: Event) {
  if edit @last_sent is some(sent) { sent.since.push(event) }
}

fn Sent.taken_back(self, now: Position) -> Position {
  var position = @before
  for event in @since {
    match event {
      :stuck_open => position = :open
      :stuck_closed => if position is :open { position = :closed }
      :moved => if position is :closed { position = :unknown }
    }
  }

  if position is :closed and now != :closed { :unknown } else { position }
}

fn Model.updated_list(self, job: Job) -> Set<Text> {
  kept = job.valves.intersection(@closable())
  if not @can_isolate(job.main) { return kept }

  nearest = @town.nearest_valves(job.main, @closable())
  if @closed().has_all(nearest) { nearest } else { kept.union(nearest) }
}

fn Model.update_lists(edit self, moved: Set<Text> = Set()) -> ListChanges {
  lists = @jobs.map(job => @updated_list(job))
  var changes = ListChanges {}
  for at, edit job in @jobs {
    changes.to_visit.add_all(lists[at].difference(job.valves))
    changes.to_visit.add_all(lists[at].intersection(moved))
    changes.let_go.add_all(job.valves.difference(lists[at]))
    job.valves = lists[at]
  }

  changes
}
