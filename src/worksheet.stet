// What a method has done so far. It outlives the method, so that it can be shown even if the work
// limit stops the method partway.
import ./algebra { Pair, Point, lists }
import ./answer { Outcome }
import ./budget { Budget }
import ./notation { Names, sum_text }
import ./smallest { size_of }
import ./squares { Squares }
import ./substitution { Substitution }

const steps_per_candidate = 15

pub data Worksheet {
  names: Names,
  budget: Budget,
  steps: List<Text> = [],
  found: List<Point> = [],
  discarded: Int = 0,  // How many candidates left a fraction.
}

pub fn Worksheet.note(edit self, take step: Text) { @steps.push(step) }

pub fn Worksheet.note_substitution(
  edit self,
  action: Str,
  new: Names,
  unknowns: Substitution,
  equation: Str,
) {
  first = "{new.x} = {@names.linear(unknowns.x)}"
  second = "{new.y} = {@names.linear(unknowns.y)}"
  @note("{action}, with {first} and {second}: {equation}.")
}

pub fn Worksheet.note_squares(edit self, action: Str, new: Names, squares: Squares) {
  left = sum_text([(squares.p, "{new.x}^2"), (squares.q, "{new.y}^2")])
  @note_substitution(action, new, squares.unknowns, "{left} = {squares.n}")
}

// Takes a solution in the new unknowns back to the old ones, and keeps it if it's whole.
pub fn Worksheet.keep_if_whole(edit self, unknowns: Substitution, candidate: Point) {
  claim every pair: Pair {
    if lists(old @found, pair) { lists(@found, pair) }
  }

  claim if succeeds {
    every pair: Pair {
      if unknowns.image(pair) == candidate.value() { lists(@found, pair) }
    }
  }

  @budget.spend_on_products(steps_per_candidate, size_of(candidate), unknowns.determinant())
  if unknowns.undo(candidate) is some(pair) {
    @budget.spend_on_pair(size_of(pair))
    @found.push(pair)
  } else {
    @discarded += 1
  }
}

// Concludes a search that has tried all of its candidates, which `extent` describes.
pub fn Worksheet.finish_search(edit self, extent: Str) -> Outcome {
  claim @found == old @found
  claim if @found.is_empty() {
    result is :unsolvable(:completed_search(_))
  } else {
    result is :finite
  }

  if @discarded > 0 {
    candidates = @discarded.with_noun("candidate", "candidates")
    @note("Discard {candidates} for which {@names.x} or {@names.y} is a fraction.")
  }

  if @found.is_empty() { :unsolvable(:completed_search(extent)) } else { :finite }
}
