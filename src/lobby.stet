// Where subscribers wait between notices. Waking a connection costs far more than showing an event
// to its lookout. So one task does that for them all, and only wakes those that may be owed a line.
import tasks
import ./feed { Lookout }
import ./market { database, EventNumber, Market }

const first_arrival = tasks.Notify.new()

pub shared port Lobby = Waiters { add, is_due, is_empty, remove, move_on }

// Each is found by the key that its connection waits on.
pub type Waiters { last_event: EventNumber = 0, by_key: Map<tasks.Notify, Waiter> = Map() }
  // Nobody is left waiting behind an event that the lobby has been shown.
  claim every _, waiter in @by_key { waiter.is_due or waiter.lookout.last_event >= @last_event }

// Once a waiter is due, its lookout goes no further, and its connection catches up by itself.
type Waiter { lookout: Lookout, is_due: Bool }

pub fn Waiters.new() -> Waiters { Waiters {} }

fn Waiters.add(edit self, key: tasks.Notify, take lookout: Lookout) {
  // An empty lobby isn't shown events, so it costs agents nothing.
  if @is_empty() {
    @last_event = max(@last_event, lookout.last_event)
    first_arrival.wake_all()
  }

  @by_key[key] = Waiter { is_due: lookout.last_event < @last_event, lookout }
}

fn Waiters.is_due(self, key: tasks.Notify) -> Bool { @by_key[key].is_due }
fn Waiters.is_empty(self) -> Bool { @by_key.is_empty() }

fn Waiters.remove(edit self, key: tasks.Notify) -> Lookout? {
  (try @by_key.swap_remove(key)).lookout
}

// This doesn't pause between events, so agents can't get ahead of it and have waiting buyers reset.
fn Waiters.move_on(edit self, market: Market) -> EventNumber {
  claim result == @last_event >= market.last_event

  while @last_event < market.last_event {
    record = if market.remembers(@last_event) {
      some(market.record_of(@last_event + 1))
    } else {
      none
    }

    for key, edit waiter in @by_key {
      if waiter.is_due or waiter.lookout.last_event > @last_event { continue }
      if record is some(known) and waiter.lookout.skip_if_quiet(known) { continue }
      waiter.is_due = true
      key.wake_all()
    }

    @last_event += 1
  }

  @last_event
}

// Shows the lobby each event once it's on disk, until this task is canceled.
pub fn follow_market() {
  while tasks.may_wait() and first_arrival.wait_until(() => not Lobby.is_empty()) {
    last_shown = Lobby.move_on(database.state())
    news = database.watch(state => state.last_event > last_shown) catch _ {
      _ = tasks.sleep(100ms)  // While the store can't be watched, looking again has to do.
      continue
    }

    _ = news.key.wait_until(() => news.is_due())
  }
}

// A place in the lobby, which is given up however its connection ends.
pub unique type Seat { pub readonly key: tasks.Notify } cleanup Lobby.remove(key)

pub fn enter(take lookout: Lookout) -> Seat {
  seat = Seat { key: tasks.Notify.new() }
  Lobby.add(seat.key, lookout)
  seat
}

pub fn Seat.is_due(self) -> Bool { Lobby.is_due(@key) }

pub fn Seat.leave(take self) -> Lookout { Lobby.remove(@key) else panic("each seat has a waiter") }
