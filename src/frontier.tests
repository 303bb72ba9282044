// With so few values, ties are common.
type Small = i32 where -1 <= it <= 2
data Point { x: Small, y: Small, z: Small }

fn entry(offer: Int, point: Point) -> Entry {
  Entry { offer, costs: [point.x, point.y, 0, 0, 0, 0, 0, point.z] }
}

fn numbered(points: [Point]) -> List<Entry> {
  List.filled_by(points.size, i => entry(i, points[i]))
}

fn offers(entries: [Entry]) -> List<Int> { entries.map(it => it.offer).sorted() }

// The spec's words, with none of the code's helpers.
fn plain_beats(a: Entry, b: Entry) -> Bool {
  (every i in 0..8 { a.costs[i] <= b.costs[i] }) and (any i in 0..8 { a.costs[i] < b.costs[i] })
}

fn plain_frontier(entries: [Entry]) -> List<Entry> {
  entries.filter(it => not entries.any(other => plain_beats(other, it)))
}

test "a frontier has the entries that no other beats" (points: List<Point>) {
  entries = numbered(points)
  expected = plain_frontier(entries)
  expect offers(of(entries, expected.size)) == offers(expected)
  if expected.size > 0 { expect of(entries, expected.size - 1) fails TooLong {} }
}

test "exact ties both stay, and a tie on all but one preference doesn't" {
  tie = Point { x: 1, y: 1, z: 1 }
  expect offers(of(numbered([tie, Point { ..tie, z: 2 }, tie]), 9)) == [0, 2]
}

test "the largest costs don't overflow" {
  worst = Entry { offer: 0, costs: [i32.max_value(); 8] }
  best = Entry { offer: 1, costs: [i32.min_value(); 8] }
  expect of([worst, best], 1) == [best]
}

test "a difference leads to the frontier of what's left" (
  points: List<Point>,
  leaver: u8?,
  newcomer: Point?,
) {
  before = numbered(points)
  gone: Entry? = if leaver is some(n) and before.size > 0 { before[n % before.size] } else { none }
  come = newcomer.map(point => entry(before.size, point))
  var after = before.filter(it => gone != it)
  if come is some(added) { after.push(added) }

  was = plain_frontier(before)
  now = plain_frontier(after)
  change = difference(was, gone, come, () => after, now.size)
  expect offers(change.removed) == offers(was.filter(it => not now.has(it)))
  expect offers(change.added) == offers(now.filter(it => not was.has(it)))

  var kept = copy was
  change.apply_to(edit kept)
  expect offers(kept) == offers(now)
  if now.size > 0 {
    expect difference(was, gone, come, () => after, now.size - 1) fails TooLong {}
  }
}

test "only the best of what a leaver hid comes back" {
  [leaver, other, hidden, worse, shared] = numbered([
    Point { x: 0, y: 1, z: 0 },
    Point { x: 1, y: 0, z: 0 },
    Point { x: 0, y: 2, z: 0 },
    Point { x: 0, y: 2, z: 1 },
    Point { x: 1, y: 1, z: 0 },
  ]) else panic("there are five")
  expect difference([leaver, other], leaver, none, () => [shared, worse, hidden, other], 9)
    == Difference { removed: [leaver], added: [hidden] }
}

test "a price cut doesn't look through everyone" {
  dear = entry(0, Point { x: 2, y: 0, z: 0 })
  cheap = entry(1, Point { x: 1, y: 0, z: 0 })
  expect difference([dear], dear, cheap, () => panic("it looked"), 9)
    == Difference { removed: [dear], added: [cheap] }
}
