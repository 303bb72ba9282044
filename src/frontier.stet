// The Pareto frontier: the entries that no other entry beats.
part frontier_lemmas

import ./market { OfferNumber }

pub const max_preferences = 8

// How a home does on each of a buyer's preferences, where less is better. Unused ones are 0.
pub type Costs = [i32; max_preferences]

pub data Entry { offer: OfferNumber, costs: Costs }

// The frontier has more entries than its caller allows.
pub data TooLong {}

// The spec's words: at least as good on every preference, and better on one.
pub spec fn dominates(a: Entry, b: Entry) -> Bool {
  opaque

  (every i in 0..max_preferences { a.costs[i] <= b.costs[i] })
    and (any i in 0..max_preferences { a.costs[i] < b.costs[i] })
}

pub spec fn is_unbeaten(entry: Entry, all: [Entry]) -> Bool {
  every other in all { not dominates(other, entry) }
}

pub spec fn unbeaten_count(all: [Entry]) -> Int { all.count(entry => is_unbeaten(entry, all)) }

pub spec fn has_no_repeats(entries: [Entry]) -> Bool { entries.all_distinct(entry => entry) }

// Nothing on a frontier is beaten, and whatever is left off is beaten by something that's on it.
pub spec fn is_frontier(frontier: [Entry], all: [Entry]) -> Bool {
  (every entry in frontier { all.has(entry) and is_unbeaten(entry, all) })
    and (every entry in all {
      frontier.has(entry) or any other in frontier { dominates(other, entry) }
    })
}

// So the entries decide the frontier, however it was reached. Exact ties are both on it or both
// off.
pub proof fn has_just_the_unbeaten(frontier: [Entry], all: [Entry], entry: Entry) {
  require is_frontier(frontier, all)
  claim frontier.has(entry) == (all.has(entry) and is_unbeaten(entry, all))
}

pub proof fn size_is_decided(frontier: [Entry], all: [Entry]) {
  require is_frontier(frontier, all), has_no_repeats(frontier), has_no_repeats(all)
  claim frontier.size == unbeaten_count(all)

  unbeaten = all.filter(entry => is_unbeaten(entry, all))
  pigeonhole(frontier, entry => entry, unbeaten)
  pigeonhole(unbeaten, entry => entry, frontier)
}

pub proof fn ties_both_stay(frontier: [Entry], all: [Entry], entry: Entry, twin: Entry) {
  require is_frontier(frontier, all), frontier.has(entry), all.has(twin), twin.costs == entry.costs
  claim frontier.has(twin)
}

fn Entry.is_as_good_as(self, other: Entry) -> Bool {
  every i in 0..max_preferences { @costs[i] <= other.costs[i] }
}

pub fn Entry.beats(self, other: Entry) -> Bool {
  claim result == dominates(self, other)

  @is_as_good_as(other) and not other.is_as_good_as(self)
}

pub fn Entry.is_beaten_in(self, entries: [Entry]) -> Bool {
  claim result == any entry in entries { dominates(entry, self) }

  entries.find_last_where(entry => entry.beats(self)) is not none
}

// The same, for entries that don't beat each other. There a twin settles it too, so a long run of
// ties is quick. It goes from the last entry to the first, as in `of` that's the likeliest to.
fn Entry.is_behind(self, frontier: [Entry]) -> Bool {
  claim if (every entry in frontier { is_unbeaten(entry, frontier) }) {
    result != is_unbeaten(self, frontier)
  }

  frontier.last_where(entry => entry.is_as_good_as(self)) is some(rival) and rival.beats(self)
}

fn Entry.total_cost(self) -> Int { @costs.sum(cost => Int(cost)) }

// Finds a frontier from scratch.
pub fn of(take entries: List<Entry>, max_size: Size) -> List<Entry> fails TooLong {
  spec given = (old entries)

  claim succeeds == (unbeaten_count(given) <= max_size)
  claim if succeeds {
    is_frontier(result, given) and result.size == unbeaten_count(given)
  }

  claim if succeeds and has_no_repeats(given) { has_no_repeats(result) }

  // An entry can only be beaten by one with a lower total. So in this order nothing that's kept has
  // to be dropped again, and the work can stop as soon as there are too many.
  entries.sort_by_int(entry => entry.total_cost())

  var unbeaten = List<Entry>()
  for at, entry in entries {
    invariant unbeaten.size <= max_size
    invariant unbeaten.size == entries[..at].count(it => is_unbeaten(it, given))
    invariant is_frontier(unbeaten, entries[..at])
    invariant if has_no_repeats(entries) { has_no_repeats(unbeaten) }

    prove every kept in unbeaten { not dominates(entry, kept) }

    // Whatever beats this entry has been seen already.
    prove every other in entries {
      if dominates(other, entry) { entries[..at].has(other) }
    } by {
      winner_costs_less(other, entry)
    }

    prove is_unbeaten(entry, given) == is_unbeaten(entry, unbeaten)
    if entry.is_behind(unbeaten) { continue }
    if unbeaten.size >= max_size { fail TooLong {} }
    unbeaten.push(entry)
  }

  unbeaten
}

// ## Keeping a frontier up to date

pub data Difference { removed: List<Entry>, added: List<Entry> }

pub spec fn Difference.applied_to(self, frontier: [Entry]) -> [Entry] {
  frontier.filter(entry => not @removed.has(entry)) + @added
}

// `after` is `before` without what has gone, and with what has come, which is new.
pub spec fn is_next(before: [Entry], gone: Entry?, come: Entry?, after: [Entry]) -> Bool {
  (every entry in before { come != entry and after.has(entry) == (gone != entry) })
    and (every entry in after { before.has(entry) or come == entry })
    and (if come is some(newcomer) { after.has(newcomer) and gone != newcomer })
}

// A newcomer that beats an entry of the old frontier is on the new one.
pub proof fn winner_joins(
  winner: Entry,
  loser: Entry,
  frontier: [Entry],
  before: [Entry],
  gone: Entry?,
  next: [Entry],
  after: [Entry],
) {
  require is_frontier(frontier, before),
    is_next(before, gone, winner, after),
    is_frontier(next, after)
  require frontier.has(loser), dominates(winner, loser)
  claim next.has(winner) and not frontier.has(winner)
}

pub proof fn beaten_entries_change_nothing(
  frontier: [Entry],
  before: [Entry],
  gone: Entry?,
  come: Entry?,
  after: [Entry],
) {
  require is_frontier(frontier, before), is_next(before, gone, come, after)
  require if gone is some(leaver) { not is_unbeaten(leaver, frontier) }
  require if come is some(newcomer) { not is_unbeaten(newcomer, frontier) }
  claim is_frontier(frontier, after)
}

// `found` has each of the entries once, in any order.
pub spec fn has_each_once(found: [Entry], all: [Entry]) -> Bool {
  has_no_repeats(found)
    and (every entry in found { all.has(entry) })
    and (every entry in all { found.has(entry) })
}

// All the entries on each side of a change, which only the claims need.
pub data AllEntries {
  before: ProofOnly<List<Entry>> = proof_only([]),
  after: ProofOnly<List<Entry>> = proof_only([]),
}

// Works out how a frontier changes when one entry has gone, one has come, or both at once, as in a
// price change. `everyone` returns all the entries as they are afterward. That's slow, so it's only
// called if what has gone may have been hiding others. So the claims speak of `all` instead, and
// hold whether or not a call of `everyone` would return.
pub fn difference(
  frontier: [Entry],
  gone: Entry?,
  come: Entry?,
  everyone: pure fn() -> List<Entry>,
  max_size: Size,
  all: AllEntries = AllEntries {},
) -> Difference fails TooLong {
  spec before = all.before
  spec after = all.after
  spec is_update = is_frontier(frontier, before)
    and has_no_repeats(frontier)
    and is_next(before, gone, come, after)
    and has_no_repeats(after)
    and (if everyone() returns found { has_each_once(found, after) })

  // It's refused just when `of` would be.
  claim if is_update { succeeds == (unbeaten_count(after) <= max_size) }

  // It leads to the frontier that `of` would find, and adds nothing that was there already.
  claim if is_update and succeeds {
    is_frontier(result.applied_to(frontier), after)
      and has_no_repeats(result.applied_to(frontier))
      and every entry in result.added { not frontier.has(entry) }
  }

  // It removes what has gone and what the newcomer beats, and nothing else.
  claim if succeeds {
    every entry: Entry {
      result.removed.has(entry)
        == (frontier.has(entry)
          and (gone == entry or (come is some(winner) and dominates(winner, entry))))
    }
  }

  claim if succeeds and has_no_repeats(frontier) { has_no_repeats(result.removed) }

  removed = frontier.filter(entry => entry.is_ousted(gone, come))
  var added = List<Entry>()
  if come is some(newcomer) and not newcomer.is_beaten_in(frontier) { added.push(newcomer) }

  spec kept = frontier.filter(entry => not entry.is_ousted(gone, come)) + added
  spec var resurfaced: List<Entry> = []
  prove is_standing(kept, frontier, gone, come)
  prove if is_update { has_no_repeats(kept) }

  if gone is some(leaver) and frontier.has(leaver) {
    standing = frontier.filter(entry => not entry.is_ousted(gone, come)) + added
    hidden = hidden_by(leaver, standing, everyone, all.after)
    prove if is_update {
      has_no_repeats(hidden) and are_hidden(hidden, leaver, kept, after)
    }

    prove if is_update { unbeaten_count(hidden) <= unbeaten_count(after) } by {
      best_hidden_are_unbeaten(frontier, before, leaver, come, after, kept, hidden)
    }

    best = of(hidden, max_size)
    spec resurfaced = best
    added.append(best)
    prove if is_update { are_best_hidden(resurfaced, leaver, kept, after) }
  }

  spec next = kept + resurfaced
  prove Difference { removed, added }.applied_to(frontier) == next
  prove if is_update {
    is_frontier(next, after)
      and has_no_repeats(next)
      and every entry in added { not frontier.has(entry) }
  } by {
    frontier_is_kept(frontier, before, gone, come, after, kept, resurfaced)
  }

  prove if is_update { next.size == unbeaten_count(after) } by { size_is_decided(next, after) }
  prove next.size == frontier.size - removed.size + added.size

  if frontier.size - removed.size + added.size > max_size { fail TooLong {} }
  Difference { removed, added }
}

const max_quick_removals = 16

// Whether `difference` is sure not to call `everyone`, and to remove only a few entries.
pub fn is_quick(frontier: [Entry], gone: Entry?, come: Entry?) -> Bool {
  if gone is some(leaver) and frontier.has(leaver) { return false }
  newcomer = come else return true
  frontier.count(entry => newcomer.beats(entry)) <= max_quick_removals
}

fn hidden_by(
  leaver: Entry,
  standing: [Entry],
  everyone: pure fn() -> List<Entry>,
  after: ProofOnly<List<Entry>>,
) -> List<Entry> {
  claim if (if everyone() returns found { has_each_once(found, after) }) {
    has_no_repeats(result) and are_hidden(result, leaver, standing, after)
  }

  // After a price cut, or if a twin remains, whatever the leaver beat is still beaten.
  if standing.any(entry => entry.is_as_good_as(leaver)) { return [] }

  everyone().filter(entry => leaver.beats(entry) and not entry.is_beaten_in(standing))
}

fn Entry.is_ousted(self, gone: Entry?, come: Entry?) -> Bool {
  gone == self or (come is some(newcomer) and newcomer.beats(self))
}

pub fn Difference.apply_to(self, edit frontier: List<Entry>) {
  claim frontier == @applied_to(old frontier)

  frontier.retain(entry => not @removed.has(entry))
  frontier.extend(@added)
}
