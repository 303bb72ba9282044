// The queues in which buyers' slow work waits, so that agents and other buyers are served
// meanwhile.
import cores
import server/listener
import server/slots

// Each kind of work waits in its own queue, so a sale that's on every list doesn't hold up
// requests, and a flood of requests doesn't hold up notices.
pub type Queue = requests | notices | saves

// The store saves in order, so an agent's change waits behind any saves that buyers have begun.
const max_saves_at_once = 64

// A shutdown may not have time for the work that's waiting, and none makes that give up.
fn Queue.slot_count(self) -> Int? {
  if listener.is_draining() { return none }
  match self {
    :requests | :notices => cores.count()  // A scan takes megabytes while it runs.
    :saves => max_saves_at_once
  }
}

// The clients' addresses take turns, however many connections each has opened.
pub fn run_in_turn<R: Owned, E>(
  edit connection: listener.Connection,
  queue: Queue,
  work: fn() -> R fails E,
) -> R {
  connection.flush()
  slots.run_when_free(queue.name, () => queue.slot_count(), forever, work)
    else fail reason_for_no_turn()
}

// Waits its turn, and then does the work on a helper thread.
pub fn compute<R: Copy + Owned, E: Copy>(
  edit connection: listener.Connection,
  queue: Queue,
  work: pure fn() -> R fails E,
) -> R {
  claim if succeeds { identical(result, work()) }

  run_in_turn(edit connection, queue, () => cores.compute(work)) else fail reason_for_no_turn()
}

// With no time limit, waiting work only fails to run in a shutdown, or if its task is canceled.
fn reason_for_no_turn() -> listener.EndReason {
  if listener.is_draining() { :draining } else { :aborted }
}
