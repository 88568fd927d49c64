// The folder that the cooks share. Its plan.json holds the constraints, and never the times that
// are worked out from them, since those change as the clock runs.
import codec
import io
import json
import sha256
import unicode
import ./plan { Change, Plan }
import ./plan_spec { is_applied, is_tidied, keeps_cooking }
import ./recipe { Recipe }
import ./times { Time }

// A turn takes milliseconds, so a process that holds the lock for this long has been stopped.
pub const lock_wait = 5s

pub data Kitchen { folder: Path }

// The plan as it was at one moment, and the names of the dishes that had a terminal open.
pub data Snapshot {
  plan: Plan,
  attended: Set<Text>,
  now: Time,
  // The change that led to this cleared a dinner that was over.
  has_cleared_dinner: Bool = false,
}

// A terminal holds its dish's seat for as long as it's open. The seat is a lock, which the kernel
// releases however the process ends, so a terminal that closes has nothing to write.
pub type Seat { lock: io.Lock }

pub data SeatTaken { name: Text }

pub type Trouble = damaged_plan(reason: Text) | clock_out_of_range

pub fn Kitchen.look(self, wait: Duration = lock_wait) -> Snapshot {
  _lock = io.lock("{@folder}/", wait, shared: true) catch io.Error { reason: :missing, .. } {
    return Snapshot { plan: Plan.new(), attended: Set(), now: read_clock() }
  }

  @current()
}

// The change is durable when this returns.
pub fn Kitchen.apply(self, change: Change) -> Snapshot {
  _lock = @lock_to_change()
  @commit(change)
}

// Makes the change unless `check` fails. Nobody else can change the plan in between.
pub fn Kitchen.apply_checked<E>(self, change: Change, check: fn(Snapshot) fails E) -> Snapshot {
  _lock = @lock_to_change()
  check(@current())
  @commit(change)
}

// Puts the dish in the plan if it isn't there, and takes its seat.
pub fn Kitchen.join(self, recipe: Recipe) -> (Seat, Snapshot) {
  _lock = @lock_to_change()
  if @is_seat_taken(recipe.name) { fail SeatTaken { name: recipe.name } }
  io.make_folders(@seat_path(recipe.name), durable: false)

  // The seat is still free here, so a dish of this name that was abandoned makes way for this one.
  joined = @commit(:join(recipe))
  (Seat { lock: io.lock(@seat_path(recipe.name), 0s) }, joined)
}

// The lock is on the folder, because each save replaces the file. Seats are only tested or taken
// under it, so a test never gets in the way of a terminal that's joining.
fn Kitchen.lock_to_change(self) -> io.Lock {
  io.make_folders(@folder)
  io.lock("{@folder}/", lock_wait)
}

// Every change is saved here, by a caller that holds the lock.
fn Kitchen.commit(self, change: Change) -> Snapshot {
  claim before Kitchen.save(_, saved) {
    last Kitchen.load returned loaded
      and last read_clock returned now
      and keeps_cooking(change, loaded, saved, now)
  }

  // What's saved is the plan that was just read, with this change and no other.
  claim before Kitchen.save(_, saved) {
    last Kitchen.current returned seen and is_applied(change, seen.plan, saved, seen.now)
  }

  // A cook is never shown a change that wasn't saved.
  claim if succeeds {
    last Kitchen.save(_, saved) returned _ and saved == result.plan
  }

  var snapshot = @current()
  snapshot.has_cleared_dinner = snapshot.plan.is_cleared_by(change, snapshot.now)
  snapshot.plan.apply(change, snapshot.now)
  @save(snapshot.plan)
  snapshot
}

fn Kitchen.current(self) -> Snapshot {
  claim if succeeds {
    last Kitchen.load returned loaded and is_tidied(loaded, result.plan, result.attended)
  }

  var plan = @load(), attended = Set<Text>()
  for dish in plan.dishes {
    if @is_seat_taken(dish.name) { attended.add(dish.name) }
  }

  plan.withdraw_abandoned(attended)
  Snapshot { plan, attended, now: read_clock() }
}

// A seat is a folder, which other users can lock too. Its name is a hash, since a dish's can be
// long or have a slash.
fn Kitchen.seat_path(self, name: Str) -> Path {
  "{@folder}/seats/{codec.hex(sha256.sha256(unicode.name_key(name)))}/"
}

fn Kitchen.is_seat_taken(self, name: Str) -> Bool {
  _probe = io.lock(@seat_path(name), 0s, shared: true) catch e {
    if e.reason is :busy | :missing { return e.reason is :busy }
    fail e
  }

  false
}

fn Kitchen.load(self) -> Plan {
  saved = io.read("{@folder}/plan.json") catch io.Error { reason: :missing, .. } {
    return Plan.new()
  }

  plan = json.decode_saved<Plan>(saved) catch e { fail Trouble.damaged_plan("{e}") }
  plan.with_plain_spaces()
}

fn Kitchen.save(self, plan: Plan) {
  claim if succeeds { io.save(durable: true) returned _ }

  io.save("{@folder}/plan.json", json.encode(plan) + "\n")
}

fn read_clock() -> Time {
  Time.of(Clock.now().seconds()) else fail Trouble.clock_out_of_range
}
