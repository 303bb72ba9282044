// For the prover: why the shortcuts in frontier.stet are right.
part of frontier

proof fn winner_costs_less(a: Entry, b: Entry) {
  claim if dominates(a, b) { a.total_cost() < b.total_cost() }
}

proof fn beating_is_transitive(a: Entry, b: Entry, c: Entry) {
  about dominates(a, b), dominates(b, c)
  claim if dominates(a, b) and dominates(b, c) { dominates(a, c) }
}

proof fn nothing_beats_itself(a: Entry) {
  about dominates(a, a)
  claim not dominates(a, a)
}

// The standing entries are those of the old frontier that weren't ousted, and a newcomer that the
// old frontier doesn't beat.
spec fn is_standing(standing: [Entry], frontier: [Entry], gone: Entry?, come: Entry?) -> Bool {
  (every entry in standing {
    (frontier.has(entry) and not entry.is_ousted(gone, come))
      or (come == entry and is_unbeaten(entry, frontier))
  })
    and (every entry in frontier { entry.is_ousted(gone, come) or standing.has(entry) })
    and (if come is some(newcomer) and is_unbeaten(newcomer, frontier) { standing.has(newcomer) })
}

// `hidden` is the entries that the leaver beats, and no standing entry does.
spec fn are_hidden(hidden: [Entry], leaver: Entry, standing: [Entry], all: [Entry]) -> Bool {
  (every entry in hidden {
    all.has(entry) and dominates(leaver, entry) and is_unbeaten(entry, standing)
  })
    and (every entry in all {
      if dominates(leaver, entry) and is_unbeaten(entry, standing) { hidden.has(entry) }
    })
}

// `best` is the frontier of the entries that the leaver beats, and no standing entry does.
spec fn are_best_hidden(best: [Entry], leaver: Entry, standing: [Entry], all: [Entry]) -> Bool {
  (every entry in best {
    all.has(entry)
      and dominates(leaver, entry)
      and is_unbeaten(entry, standing)
      and every other in all {
        if dominates(leaver, other) and is_unbeaten(other, standing) { not dominates(other, entry) }
      }
  })
    and (every entry in all {
      if dominates(leaver, entry) and is_unbeaten(entry, standing) {
        best.has(entry) or not is_unbeaten(entry, best)
      }
    })
}

proof fn frontier_is_kept(
  frontier: [Entry],
  before: [Entry],
  gone: Entry?,
  come: Entry?,
  after: [Entry],
  standing: [Entry],
  resurfaced: [Entry],
) {
  require is_frontier(frontier, before), is_next(before, gone, come, after)
  require is_standing(standing, frontier, gone, come)
  require if gone is some(leaver) and frontier.has(leaver) {
    are_best_hidden(resurfaced, leaver, standing, after)
  } else {
    resurfaced.is_empty()
  }

  claim is_frontier(standing + resurfaced, after)
  claim every entry in resurfaced { not frontier.has(entry) and not standing.has(entry) }

  // So it's enough to look among the entries that the leaver beats.
  prove every entry in after {
    if not standing.has(entry) and is_unbeaten(entry, standing) {
      gone is some(leaver) and frontier.has(leaver) and dominates(leaver, entry)
    }
  }
}

// So if too many of the hidden entries would resurface, the whole frontier is too long.
proof fn best_hidden_are_unbeaten(
  frontier: [Entry],
  before: [Entry],
  leaver: Entry,
  come: Entry?,
  after: [Entry],
  standing: [Entry],
  hidden: [Entry],
) {
  require is_frontier(frontier, before), is_next(before, leaver, come, after), frontier.has(leaver)
  require is_standing(standing, frontier, leaver, come)
  require are_hidden(hidden, leaver, standing, after), has_no_repeats(hidden)
  claim unbeaten_count(hidden) <= unbeaten_count(after)

  prove every entry in after {
    if not standing.has(entry) and is_unbeaten(entry, standing) { dominates(leaver, entry) }
  }

  best = hidden.filter(entry => is_unbeaten(entry, hidden))
  pigeonhole(best, entry => entry, after.filter(entry => is_unbeaten(entry, after)))
}
