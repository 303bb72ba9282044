// Runs slow work on helper threads, so that agents and other buyers are served meanwhile.
import cores
import semaphore
import tasks
import server/listener
import server/slots

// One sale can make every buyer scan the market, and each scan takes megabytes while it runs. So
// only as many run at once as there are cores.
pub shared port Helpers = semaphore.Semaphore

pub fn new() -> semaphore.Semaphore { semaphore.Semaphore.new(cores.count()) }

pub fn run<R: Copy + Owned, E: Copy>(
  edit connection: listener.Connection,
  work: pure fn() -> R fails E,
) -> R {
  claim if succeeds { identical(result, work()) }

  connection.flush()

  // An address has only a few places in the line, however many connections it has opened.
  outcome = slots.run_when_free("{connection.source()}", () => cores.count(), forever, () => {
    semaphore.with_permit(Helpers, () => cores.compute(work)) catch tasks.CancelReason(_) { none }
  })

  // With no time limit, the work only fails to run if the connection's task is canceled.
  some(some(value)) = outcome else fail listener.EndReason.aborted
  value
}
