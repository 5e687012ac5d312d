// Which pairs count as the smallest, and a way to keep only those.
import big { Integer }
import ./algebra { Pair, Point, lists }
import ./budget { Budget }
import ./whole { is_negative, whole }

pub type Count = Int where it >= 1

pub fn size_of(point: Point) -> Integer { point.x.abs().add(point.y.abs()) }

spec fn comes_before(first: Pair, second: Pair) -> Bool {
  if first.size() != second.size() { return first.size() < second.size() }
  if first.x.abs() != second.x.abs() { return first.x.abs() < second.x.abs() }
  if first.x != second.x { first.x > second.x } else { first.y > second.y }
}

// Whether they're in order of size, with none twice.
pub spec fn are_ascending(points: [Point]) -> Bool {
  every j in 0..points.size {
    every i in 0..j { comes_before(points[i].value(), points[j].value()) }
  }
}

// Orders pairs by |x| + |y|, then by |x|, and then puts positive numbers before negative ones.
pub fn is_smaller(first: Point, second: Point) -> Bool {
  claim result == comes_before(first.value(), second.value())

  rank = (size_of(first).compare(size_of(second)), first.x.magnitude.compare(second.x.magnitude))
  if rank != (0, 0) { return rank < (0, 0) }
  (is_negative(first.x), is_negative(first.y)) < (is_negative(second.x), is_negative(second.y))
}

fn is_larger(first: Point, second: Point) -> Bool { is_smaller(second, first) }

// Leaves out repeats.
pub fn smallest_first(take points: List<Point>) -> List<Point> {
  claim every pair: Pair {
    if lists(old points, pair) { lists(result, pair) }
  }

  claim are_ascending(result)

  points.sort_with(is_smaller)
  points.dedup()

  // A proof can't follow the sort, since comparing two huge numbers might run out of memory.
  for at in 1..points.size {
    if not is_smaller(points[at - 1], points[at]) { panic("the pairs are out of order") }
  }

  points
}

// The smallest `count` different pairs that have been offered.
pub type Shortlist { count: Count, largest_first: Heap<Point>, accepted: Set<Point> }

pub fn Shortlist.new(count: Count) -> Shortlist {
  Shortlist { count, largest_first: Heap(), accepted: Set() }
}

// The pair that a new one has to beat, or none while there's room.
fn Shortlist.cutoff(self) -> read Point? {
  if @largest_first.size < @count { none } else { @largest_first.peek() }
}

// Whether every pair of at least this size is too large for the list.
pub fn Shortlist.rules_out(self, size: Integer) -> Bool {
  @cutoff() is some(cutoff) and size_of(cutoff).compare(size) < 0
}

// Returns false if this pair is too large for the list, and so is any that's larger.
pub fn Shortlist.offer(edit self, point: Point, edit budget: Budget) -> Bool {
  budget.spend_on_pair(size_of(point))
  if @cutoff() is some(cutoff) and is_smaller(cutoff, point) { return false }
  if @accepted.has(point) { return true }

  @accepted.add(point)
  @largest_first.push(point, is_larger)
  if @largest_first.size > @count { @largest_first.pop(is_larger) }
  true
}

pub fn Shortlist.into_list(take self) -> List<Point> { smallest_first(@largest_first.into_list()) }

test "a shortlist keeps the smallest pairs, once each" (pairs: List<(i8, i8)>, extra: u8) {
  count = 1 + Int(extra) % 5
  var shortlist = Shortlist.new(count), budget = Budget.new(1_000_000)
  for (x, y) in pairs + pairs { _ = shortlist.offer(Point.of(x, y), edit budget) }

  distinct = Set.of(pairs.map(((x, y)) => (Int(x), Int(y)))).keys()
  sorted = distinct.sorted_by(((x, y)) => (x.abs() + y.abs(), x.abs(), -x, -y))
  expect shortlist.into_list() == sorted.first_items(count).map(((x, y)) => Point.of(x, y))
}
