// The Pareto frontier: the entries that no other entry beats.

pub const max_preferences = 8

// How a home does on each of a buyer's preferences, where less is better. Unused ones are 0.
pub type Costs = [i32; max_preferences]

pub data Entry { offer: Int, costs: Costs }

// The frontier has more entries than its caller allows.
pub data TooLong {}

fn Entry.is_as_good_as(self, other: Entry) -> Bool {
  every i in 0..max_preferences { @costs[i] <= other.costs[i] }
}

pub fn Entry.beats(self, other: Entry) -> Bool {
  @is_as_good_as(other) and not other.is_as_good_as(self)
}

// Goes from the last entry to the first, as in `of` that's the likeliest to beat the next one.
fn Entry.is_beaten_in(self, entries: [Entry]) -> Bool {
  entries.find_last_where(entry => entry.beats(self)) is not none
}

fn Entry.total_cost(self) -> Int { @costs.sum(cost => Int(cost)) }

// Finds a frontier from scratch.
pub fn of(take entries: List<Entry>, max_size: Int) -> List<Entry> fails TooLong {
  // An entry can only be beaten by one with a lower total. So in this order nothing that's kept has
  // to be dropped again, and the work can stop as soon as there are too many.
  entries.sort_by_int(entry => entry.total_cost())

  var unbeaten = List<Entry>()
  for entry in entries {
    if entry.is_beaten_in(unbeaten) { continue }
    if unbeaten.size >= max_size { fail TooLong {} }
    unbeaten.push(entry)
  }

  unbeaten
}

// ## Keeping a frontier up to date

pub data Difference { removed: List<Entry>, added: List<Entry> }

// Works out how a frontier changes when one entry has gone, one has come, or both at once, as in a
// price change. `everyone` returns all the entries as they are afterward. That's slow, so it's only
// called if what has gone may have been hiding others.
pub fn difference(
  frontier: [Entry],
  gone: Entry?,
  come: Entry?,
  everyone: pure fn() -> List<Entry>,
  max_size: Int,
) -> Difference fails TooLong {
  removed = frontier.filter(entry => entry.is_ousted(gone, come))
  var added = List<Entry>()
  if come is some(newcomer) and not newcomer.is_beaten_in(frontier) { added.push(newcomer) }

  if gone is some(leaver) and frontier.has(leaver) {
    standing = frontier.filter(entry => not entry.is_ousted(gone, come)) + added

    // After a price cut, or if a twin remains, whatever the leaver beat is still beaten.
    if not standing.any(entry => entry.is_as_good_as(leaver)) {
      uncovered = everyone().filter(it => leaver.beats(it) and not it.is_beaten_in(standing))
      added.append(of(uncovered, max_size))
    }
  }

  if frontier.size - removed.size + added.size > max_size { fail TooLong {} }
  Difference { removed, added }
}

fn Entry.is_ousted(self, gone: Entry?, come: Entry?) -> Bool {
  gone == self or (come is some(newcomer) and newcomer.beats(self))
}

pub fn Difference.apply_to(self, edit frontier: List<Entry>) {
  frontier.retain(entry => not @removed.has(entry))
  frontier.extend(@added)
}
