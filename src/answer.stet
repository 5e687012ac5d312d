// What the solver can conclude, and the check that every conclusion passes before it's shown.
import ./algebra { Point, Quadratic }
import ./formula { Formula }
import ./recurrence { Recurrence }

pub data Answer {
  steps: List<Text>,
  outcome: Outcome,
  pairs: List<Point>,  // All the solutions, the smallest or those found so far, as `outcome` says.
}

pub type Outcome =
  | unsolvable(Reason)
  | finite
  | infinite(Rule)
  | every_pair
  | incomplete(Rule?)  // There's a rule if the limit was reached while listing its pairs.

// The only grounds for saying that there's no solution.
pub type Reason = obstruction(Text) | completed_search(Text)

// What gives all of infinitely many solutions.
pub type Rule = formulas(List<Formula>) | recurrence(Recurrence, starts: List<Point>)

pub fn Rule.solves(self, equation: Quadratic) -> Bool {
  match self {
    :formulas(formulas) => formulas.all(formula => formula.solves(equation))
    :recurrence(recurrence, starts) =>
      recurrence.preserves(equation) and starts.all(start => equation.at(start).is_zero())
  }
}

// Whether everything that the answer offers as a solution is one.
pub fn Answer.solves(self, equation: Quadratic) -> Bool {
  @pairs.all(pair => equation.at(pair).is_zero()) and match @outcome {
    :infinite(rule) | :incomplete(some(rule)) => rule.solves(equation)
    :every_pair => equation.coefficients().all(n => n.is_zero())
    :unsolvable(_) | :finite | :incomplete(none) => true
  }
}
