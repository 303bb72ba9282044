// A start opens every port, then applies --keep-saved, and only then answers requests. So one that
// can't open a port changes nothing that's saved.
//
// Each port has its own task, which calls `report_open`, and then `wait_until_ready` for each
// connection. Another task calls `finish`.
import tasks
import ./options { Options }
import ./saved_searches
import ./talk { Audience }

pub shared port Startup = Progress { add_port, port, set_ready, is_ready }

pub type Progress { ports: Map<Audience, Int> = Map(), may_answer: Bool = false }

const progressed = tasks.Notify.new()

pub fn Progress.new() -> Progress { Progress {} }

fn Progress.add_port(edit self, audience: Audience, port: Int) {
  @ports[audience] = port
  progressed.wake_all()
}

fn Progress.set_ready(edit self) {
  @may_answer = true
  progressed.wake_all()
}

fn Progress.port(self, audience: Audience) -> Int? { @ports.get(audience) }
fn Progress.is_ready(self) -> Bool { @may_answer }

pub fn report_open(audience: Audience, port: Int) { Startup.add_port(audience, port) }

// Returns false if the task is canceled first.
pub fn wait_until_ready() -> Bool { progressed.wait_until(() => Startup.is_ready()) }

// Waits for every port, applies --keep-saved, lets requests in, and announces the ports.
pub fn finish(options: Options) {
  addresses = options.addresses()
  var ports = List<Int>()
  for (audience, _) in addresses {
    _ = progressed.wait_until(() => Startup.port(audience) is not none)
    ports.push(Startup.port(audience) else return)  // A shutdown came first.
  }

  saved_searches.keep_for(Duration.from_seconds(options.keep_saved))
  Startup.set_ready()
  for i, (audience, address) in addresses {
    place = address.line_with_port(ports[i])
    Console.line(if audience is :agents { "agents on {place}" } else { "listening on {place}" })
  }
}
