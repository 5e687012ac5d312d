// Which pairs count as the smallest, and a way to keep only those.
import big { Integer }
import ./algebra { Point }
import ./budget { Budget }

pub type Count = Int where it >= 1

pub fn size_of(point: Point) -> Integer { point.x.abs().add(point.y.abs()) }

// Orders pairs by |x| + |y|, then by |x|, and then puts positive numbers before negative ones.
pub fn is_smaller(first: Point, second: Point) -> Bool {
  rank = (size_of(first).compare(size_of(second)), first.x.magnitude.compare(second.x.magnitude))
  if rank != (0, 0) { return rank < (0, 0) }
  (first.x.negative, first.y.negative) < (second.x.negative, second.y.negative)
}

fn is_larger(first: Point, second: Point) -> Bool { is_smaller(second, first) }

// Leaves out repeats.
pub fn smallest_first(take points: List<Point>) -> List<Point> {
  points.sort_with(is_smaller)
  points.dedup()
  points
}

// The smallest `count` different pairs that have been offered.
pub type Shortlist { count: Count, largest_first: Heap<Point>, accepted: Set<Point> }

pub fn Shortlist.new(count: Count) -> Shortlist {
  Shortlist { count, largest_first: Heap(), accepted: Set() }
}

// The pair that a new one has to beat, or none while there's room.
fn Shortlist.cutoff(self) -> read Point? {
  if @largest_first.size < @count { none } else { @largest_first.peek() }
}

// Whether every pair of at least this size is too large for the list.
pub fn Shortlist.rules_out(self, size: Integer) -> Bool {
  @cutoff() is some(cutoff) and size_of(cutoff).compare(size) < 0
}

// Returns false if this pair is too large for the list, and so is any that's larger.
pub fn Shortlist.offer(edit self, point: Point, edit budget: Budget) -> Bool {
  budget.spend_on_pair(size_of(point))
  if @cutoff() is some(cutoff) and is_smaller(cutoff, point) { return false }
  if @accepted.has(point) { return true }

  @accepted.add(point)
  @largest_first.push(point, is_larger)
  if @largest_first.size > @count { @largest_first.pop(is_larger) }
  true
}

pub fn Shortlist.into_list(take self) -> List<Point> { smallest_first(@largest_first.into_list()) }

test "a shortlist keeps the smallest pairs, once each" (pairs: List<(i8, i8)>, extra: u8) {
  count = 1 + Int(extra) % 5
  var shortlist = Shortlist.new(count), budget = Budget.new(1_000_000)
  for (x, y) in pairs + pairs { _ = shortlist.offer(Point.of(x, y), edit budget) }

  distinct = Set.of(pairs.map(((x, y)) => (Int(x), Int(y)))).keys()
  sorted = distinct.sorted_by(((x, y)) => (x.abs() + y.abs(), x.abs(), -x, -y))
  expect shortlist.into_list() == sorted.first_items(count).map(((x, y)) => Point.of(x, y))
}
