// The folder that the cooks share. Its plan.json holds the constraints, and never the times that
// are worked out from them, since those change as the clock runs.
import io
import json
import ./plan { Change, Plan, keeps_cooking }
import ./times { Time }

// A turn takes milliseconds, so a process that holds the lock for this long has been stopped.
const lock_wait = 5s

pub data Kitchen { folder: Path }

// The plan as it was at one moment.
pub data Snapshot { plan: Plan, now: Time }

pub type Trouble = damaged_plan(reason: Text) | clock_out_of_range

pub fn Kitchen.look(self) -> Snapshot {
  _lock = io.lock("{@folder}/", lock_wait, shared: true) catch io.Error { reason: :missing, .. } {
    return Snapshot { plan: Plan.new(), now: read_clock() }
  }

  Snapshot { plan: @load(), now: read_clock() }
}

// Every change goes through here, and is durable when this returns.
pub fn Kitchen.apply(self, change: Change) -> Snapshot {
  claim before Kitchen.save(_, saved) {
    last Kitchen.load returned loaded
      and (change is :drop(_) | :serve or keeps_cooking(loaded, saved))
  }

  io.make_folders(@folder)

  // The lock is on the folder, because each save replaces the file. The kernel releases it however
  // this process ends.
  _lock = io.lock("{@folder}/", lock_wait)
  var plan = @load()
  now = read_clock()
  plan.apply(change, now)
  @save(plan)
  Snapshot { plan, now }
}

fn Kitchen.load(self) -> Plan {
  saved = io.read("{@folder}/plan.json") catch io.Error { reason: :missing, .. } {
    return Plan.new()
  }

  json.decode_saved<Plan>(saved) catch e { fail Trouble.damaged_plan("{e}") }
}

fn Kitchen.save(self, plan: Plan) { io.save("{@folder}/plan.json", json.encode(plan) + "\n") }

fn read_clock() -> Time {
  Time.of(Clock.now().seconds()) else fail Trouble.clock_out_of_range
}
