// The work limit. Every loop whose length depends on the size of a coefficient pays as it goes, so
// the limit bounds both time and memory, and a run stops at the same place on every machine.
import big { Integer }

// A step is about one operation on small numbers.
pub type Budget { steps_left: Size }

// Only the top of the solver may catch this. The functions in between claim that they neither
// catch it nor make it up, which is how it's proved that just the answers that were cut short say
// so.
pub type OutOfWork {}

// What it costs to keep a pair, and later to sort, check and print it, if its numbers are small.
const steps_per_pair = 30
const word_products_per_step = 128

pub fn Budget.new(steps: Size) -> Budget { Budget { steps_left: steps } }

pub fn Budget.spend(edit self, steps: Size) {
  claim fails == (steps > old @steps_left)
  claim if succeeds { @steps_left == old @steps_left - steps }

  if steps > @steps_left { fail OutOfWork {} }
  @steps_left -= steps
}

// Pays for `count` multiplications of numbers about as long as these.
pub fn Budget.spend_on_products(edit self, count: Size, a: Integer, b: Integer) {
  (a_words, b_words) = (a.magnitude.limbs.size + 2, b.magnitude.limbs.size + 2)
  @spend(count * (1 + a_words * b_words / word_products_per_step))
}

// Pays for keeping a pair whose numbers are about as long as this one.
pub fn Budget.spend_on_pair(edit self, size: Integer) {
  @spend_on_products(steps_per_pair, size, size)
}

test "the last step can be spent, and no more" {
  var budget = Budget.new(3)
  expect budget.spend(3) succeeds
  expect budget.spend(1) fails OutOfWork {}
}
