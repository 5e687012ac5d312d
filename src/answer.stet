// What the solver can conclude, and the check that every conclusion passes before it's shown.
import big { Integer }
import ./algebra { Linear, Pair, Point, Quadratic, lists }
import ./constraints { Constraints, are_nonzero }
import ./formula { Formula, open_range_is_endless }
import ./recurrence { Recurrence, carries_off }
import ./substitution { repeats_keep_solutions }
import ./whole { AnyInt }

pub data Answer {
  steps: List<Text>,
  outcome: Outcome,
  pairs: List<Point>,  // All the solutions, the smallest or those found so far, as `outcome` says.
  named_divisors: List<Linear> = [],  // The reader has to leave out any pair that makes one zero.
}

pub type Outcome =
  | unsolvable(Reason)
  | finite
  | counted(Rule, total: Integer)  // The constraints leave finitely many, but too many to list.
  | infinite(Rule)
  | every_pair         // Except where one of the answer's named divisors is zero.
  | incomplete(Rule?)  // There's a rule if the limit was reached while listing its pairs.

// The only grounds for saying that there's no solution.
pub type Reason = obstruction(Text) | completed_search(Text)

// What gives all the solutions, where a list would be too long. A recurrence also gives pairs that
// don't meet the constraints.
pub type Rule = formulas(List<Formula>) | recurrence(Recurrence, starts: List<Point>)

// What every claim means by a solution.
pub spec fn is_solution(equation: Quadratic, constraints: Constraints, pair: Pair) -> Bool {
  equation.holds_at(pair) and constraints.hold_at(pair)
}

pub spec fn has_infinitely_many_solutions(equation: Quadratic, constraints: Constraints) -> Bool {
  every bound: AnyInt {
    any pair: Pair {
      is_solution(equation, constraints, pair) and pair.size() > bound.n
    }
  }
}

spec fn Rule.only_gives_solutions(self, equation: Quadratic) -> Bool {
  match self {
    :formulas(formulas) => every formula in formulas { formula.always_satisfies(equation) }
    :recurrence(recurrence, starts) => recurrence.forward.turns(equation, equation)
      and recurrence.backward.turns(equation, equation)
      and every start in starts { equation.holds_at(start.value()) }
  }
}

pub spec fn Outcome.only_gives_solutions(self, equation: Quadratic) -> Bool {
  match self {
    :counted(rule, _) | :infinite(rule) | :incomplete(some(rule)) =>
      rule.only_gives_solutions(equation)
    :every_pair => every pair: Pair { equation.holds_at(pair) }
    :unsolvable(_) | :finite | :incomplete(none) => true
  }
}

// Whether its formulas, within their ranges, give only pairs that meet the constraints.
pub spec fn Rule.keeps_to(self, constraints: Constraints) -> Bool {
  match self {
    :formulas(formulas) => every formula in formulas { formula.keeps_to(constraints) }
    :recurrence(_, _) => true
  }
}

// Whether none of its starts makes one of these divisors zero.
pub spec fn Rule.starts_avoid(self, divisors: [Linear]) -> Bool {
  match self {
    :formulas(_) => true
    :recurrence(_, starts) => every start in starts { are_nonzero(divisors, start.value()) }
  }
}

// Whether the constraints leave it a tail: a range with no end, or a chain that has pairs beyond
// every size that meet them.
pub spec fn Rule.has_tail_within(self, constraints: Constraints) -> Bool {
  match self {
    :formulas(formulas) => any formula in formulas { formula.has_open_range() }
    :recurrence(recurrence, starts) => recurrence.has_tail_within(starts, constraints)
  }
}

pub spec fn Rule.gives(self, pair: Pair) -> Bool {
  match self {
    :formulas(formulas) => any formula in formulas { formula.gives(pair) }
    :recurrence(recurrence, starts) => recurrence.reaches_from(starts, pair)
  }
}

// Whether someone who reads this outcome, and the pairs listed with it, is told of this solution or
// else warned that solutions may be missing.
pub spec fn Outcome.accounts_for(self, listed: [Point], pair: Pair) -> Bool {
  match self {
    :unsolvable(_) => false
    :finite => lists(listed, pair)
    :counted(rule, _) | :infinite(rule) | :incomplete(some(rule)) => rule.gives(pair)
    :every_pair | :incomplete(none) => true
  }
}

// Whether it has a formula or a start, and each would go on for ever. This ignores ranges and
// constraints, so it's true even of a rule that they cut down to a few pairs.
pub spec fn Rule.each_part_is_endless(self) -> Bool {
  match self {
    :formulas(formulas) => formulas.size > 0 and every formula in formulas { formula.is_endless() }
    :recurrence(recurrence, starts) => starts.size > 0
      and every start in starts { recurrence.forward.is_endless_from(start.value()) }
  }
}

// Whether what's printed as the inverse of a step really is.
pub spec fn Rule.has_true_inverse(self) -> Bool {
  match self {
    :formulas(_) => true
    :recurrence(recurrence, _) => recurrence.has_true_inverse()
  }
}

pub fn Outcome.rule(self) -> read Rule? {
  match self {
    :counted(rule, _) | :infinite(rule) | :incomplete(some(rule)) => rule
    :unsolvable(_) | :finite | :every_pair | :incomplete(none) => none
  }
}

// The same outcome, but with no start that makes one of these divisors zero.
pub fn Outcome.past_poles(self, divisors: [Linear]) -> Outcome {
  match self {
    :counted(rule, total) => :counted(rule.past_poles(divisors), total)
    :infinite(rule) => :infinite(rule.past_poles(divisors))
    :incomplete(some(rule)) => :incomplete(rule.past_poles(divisors))
    :unsolvable(_) | :finite | :every_pair | :incomplete(none) => self
  }
}

fn Rule.past_poles(self, divisors: [Linear]) -> Rule {
  claim result.starts_avoid(divisors)
  claim every pair: Pair {
    if result.has_true_inverse() and @gives(pair) { result.gives(pair) }
  }

  match self {
    :formulas(_) => self
    :recurrence(recurrence, starts) =>
      :recurrence(recurrence, starts.map(start => recurrence.past_poles(start, divisors)))
  }
}

pub fn Rule.is_empty(self) -> Bool {
  match self {
    :formulas(formulas) => formulas.is_empty()
    :recurrence(_, starts) => starts.is_empty()
  }
}

// The check, at run time, that no formula or start is stuck, and that any step can be taken back.
pub fn Rule.is_well_formed(self) -> Bool {
  claim if result { @each_part_is_endless() and @has_true_inverse() }

  not @is_empty() and match self {
    :formulas(formulas) => formulas.all(formula => formula.varies())
    :recurrence(recurrence, starts) =>
      recurrence.is_reversible() and starts.all(start => carries_off(recurrence.forward, start))
  }
}

fn Rule.solves(self, equation: Quadratic) -> Bool {
  claim if result { @only_gives_solutions(equation) }

  match self {
    :formulas(formulas) => formulas.all(formula => formula.solves(equation))
    :recurrence(recurrence, starts) =>
      recurrence.preserves(equation) and starts.all(start => equation.at(start).is_zero())
  }
}

// Whether everything that the answer offers as a solution is one.
pub fn Answer.solves(self, equation: Quadratic, constraints: Constraints) -> Bool {
  claim if result {
    every pair in @pairs { is_solution(equation, constraints, pair.value()) }
  }

  claim if result { @outcome.only_gives_solutions(equation) }
  claim if result and @outcome is :every_pair {
    every pair: Pair {
      constraints.hold_at(pair) == are_nonzero(constraints.nonzero, pair)
    }
  }

  @pairs.all(pair => equation.at(pair).is_zero() and constraints.admit(pair)) and match @outcome {
    :counted(rule, _) | :infinite(rule) | :incomplete(some(rule)) => rule.solves(equation)
    :every_pair => equation.is_identity() and not constraints.conditions.are_given()
    :unsolvable(_) | :finite | :incomplete(none) => true
  }
}

pub proof fn endless_rule_has_infinitely_many(
  rule: Rule,
  equation: Quadratic,
  constraints: Constraints,
) {
  require rule.each_part_is_endless(), rule.only_gives_solutions(equation)
  require rule.has_tail_within(constraints), rule.keeps_to(constraints)
  claim has_infinitely_many_solutions(equation, constraints)

  match rule {
    :formulas(formulas) => prove every bound: AnyInt {
      every formula in formulas {
        if formula.has_open_range() {
          any pair: Pair {
            is_solution(equation, constraints, pair) and pair.size() > bound.n
          }
        }
      }
    } by {
      open_range_is_endless(formula, bound.n)
    }
    :recurrence(recurrence, starts) => prove every times: AnyInt {
      every start in starts {
        equation.holds_at(recurrence.forward.repeated(start.value(), times.n))
          and equation.holds_at(recurrence.backward.repeated(start.value(), times.n))
      }
    } by {
      repeats_keep_solutions(recurrence.forward, equation, start.value(), times.n)
      repeats_keep_solutions(recurrence.backward, equation, start.value(), times.n)
    }
  }
}
