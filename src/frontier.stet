// The Pareto frontier: the entries that no other entry beats.

pub const max_preferences = 8

// How a home does on each of a buyer's preferences, where less is better. Unused ones are 0.
pub type Costs = [i32; max_preferences]

pub data Entry { offer: Int, costs: Costs }

// The frontier has more entries than its caller allows.
pub data TooLong {}

fn Entry.is_as_good_as(self, other: Entry) -> Bool {
  every i in 0..max_preferences { @costs[i] <= other.costs[i] }
}

pub fn Entry.beats(self, other: Entry) -> Bool {
  @is_as_good_as(other) and not other.is_as_good_as(self)
}

// Goes from the last entry to the first, as in `of` that's the likeliest to beat the next one.
fn Entry.is_beaten_in(self, entries: [Entry]) -> Bool {
  entries.find_last_where(entry => entry.beats(self)) is not none
}

fn Entry.total_cost(self) -> Int { @costs.sum(cost => Int(cost)) }

// Finds a frontier from scratch.
pub fn of(take entries: List<Entry>, max_size: Int) -> List<Entry> fails TooLong {
  // An entry can only be beaten by one with a lower total. So in this order nothing that's kept has
  // to be dropped again, and the work can stop as soon as there are too many.
  entries.sort_by_int(entry => entry.total_cost())

  var unbeaten = List<Entry>()
  for entry in entries {
    if entry.is_beaten_in(unbeaten) { continue }
    if unbeaten.size >= max_size { fail TooLong {} }
    unbeaten.push(entry)
  }

  unbeaten
}
