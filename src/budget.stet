// The work limit. Every loop whose length depends on the size of a coefficient pays as it goes, so
// the limit bounds both time and memory, and a run stops at the same place on every machine.
import big { Integer }

// A step is about one operation on small numbers.
pub type Budget { steps_left: Size }

pub type OutOfWork {}

// What it costs to keep a pair, and later to sort, check and print it, if its numbers are small.
const steps_per_pair = 30

pub fn Budget.new(steps: Size) -> Budget { Budget { steps_left: steps } }

pub fn Budget.spend(edit self, steps: Size) {
  if steps > @steps_left { fail OutOfWork {} }
  @steps_left -= steps
}

// Pays for keeping a pair whose numbers are about as long as this one.
pub fn Budget.spend_on_pair(edit self, size: Integer) {
  @spend(steps_per_pair * product_cost(size, size))
}

fn product_cost(a: Integer, b: Integer) -> Size {
  1 + a.magnitude.limbs.size * b.magnitude.limbs.size / 64
}

test "the last step can be spent, and no more" {
  var budget = Budget.new(3)
  expect budget.spend(3) succeeds
  expect budget.spend(1) fails OutOfWork {}
}
