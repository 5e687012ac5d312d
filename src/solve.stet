// States the main claims. It finds an equation's solutions, narrows them by the constraints, lists
// them, and checks the answer.
import ./algebra { Pair, lists }
import ./answer {
  Answer, Outcome, endless_rule_has_infinitely_many, has_infinitely_many_solutions, is_solution,
}
import ./budget { Budget, OutOfWork }
import ./classify { find_all }
import ./conditions { Conditions }
import ./constraints { Constraints, are_nonzero }
import ./listing { list, verdict_on }
import ./narrowing { Narrowed, narrow }
import ./parse { Equation }
import ./poles { divisors_for_starts, divisors_to_name }
import ./smallest { Count, are_ascending, smallest_first }
import ./worksheet { Worksheet }

// `count` is how many solutions to list if there are too many, and `limit` is in steps.
pub fn solve(equation: Equation, conditions: Conditions, count: Count, limit: Size) -> Answer {
  require not (conditions.are_given() and equation.quadratic.is_identity())
  spec quadratic = equation.quadratic
  spec as_typed = Constraints { conditions, nonzero: equation.typed_divisors }

  // Every pair that's listed is a solution, and so makes no divisor zero. All that a formula or a
  // recurrence gives satisfy the equation.
  claim every pair in result.pairs { is_solution(quadratic, as_typed, pair.value()) }
  claim result.outcome.only_gives_solutions(quadratic)

  // Within its ranges, a formula's pairs meet the conditions and make no divisor zero.
  claim if result.outcome is :counted(rule, _) | :infinite(rule) | :incomplete(some(rule)) {
    rule.keeps_to(as_typed)
  }

  // No pair divides by zero if it's kept from a recurrence, or from "Every pair", by someone who
  // heeds just the divisors that the answer names.
  claim every pair: Pair {
    if quadratic.holds_at(pair) and conditions.hold_at(pair) {
      are_nonzero(result.named_divisors, pair) == are_nonzero(equation.typed_divisors, pair)
    }
  }

  // Nor does a start, even by a divisor that the answer doesn't name.
  claim if result.outcome is :counted(rule, _) | :infinite(rule) | :incomplete(some(rule)) {
    rule.starts_avoid(equation.typed_divisors)
  }

  // "No solutions" is only said if there's none.
  claim if result.outcome is :unsolvable(_) {
    every pair: Pair { not is_solution(quadratic, as_typed, pair) }
  }

  // The list under "Exactly N solutions" has every solution. No list has a pair twice.
  claim if result.outcome is :finite {
    every pair: Pair {
      is_solution(quadratic, as_typed, pair) == lists(result.pairs, pair)
    }
  }

  claim are_ascending(result.pairs)

  // No answer misses a solution without saying so: the formulas or the recurrence give them all.
  claim every pair: Pair {
    if is_solution(quadratic, as_typed, pair) { result.outcome.accounts_for(result.pairs, pair) }
  }

  // "Infinitely many solutions" is only said if there are.
  claim if result.outcome is :infinite(_) { has_infinitely_many_solutions(quadratic, as_typed) }

  // But for the conditions, each formula or start gives infinitely many pairs. A step's inverse
  // undoes it.
  claim if result.outcome is :counted(rule, _) | :infinite(rule) | :incomplete(some(rule)) {
    rule.each_part_is_endless() and rule.has_true_inverse()
  }

  // The answer is called incomplete exactly when some work was refused.
  claim (result.outcome is :incomplete(_)) == (Budget.spend failed)

  // The code needs fewer divisors than the claims speak of. poles.stet says which, and why.
  named_divisors = divisors_to_name(equation, conditions)
  constraints = Constraints { conditions, nonzero: named_divisors }
  found = work_out(equation, constraints, count, limit)

  // The starts move last, since listing needs those that are nearest the center.
  outcome = found.outcome.past_poles(divisors_for_starts(equation))
  answer = Answer { ..found, outcome, named_divisors }
  if not answer.solves(equation.quadratic, constraints) {
    panic("the answer doesn't satisfy the equation and the conditions")
  }

  if answer.outcome.rule() is some(rule) and not rule.is_well_formed() {
    panic("the rule doesn't give infinitely many pairs")
  }

  proof if answer.outcome is :infinite(rule) {
    endless_rule_has_infinitely_many(rule, equation.quadratic, constraints)
  }

  answer
}

fn work_out(equation: Equation, constraints: Constraints, count: Count, limit: Size) -> Answer {
  claim (result.outcome is :incomplete(_)) == (Budget.spend failed)
  claim are_ascending(result.pairs)
  claim every pair: Pair {
    if is_solution(equation.quadratic, constraints, pair) {
      result.outcome.accounts_for(result.pairs, pair)
    }
  }

  claim if result.outcome is :infinite(rule) { rule.has_tail_within(constraints) }
  claim if result.outcome is :counted(rule, _) | :infinite(rule) | :incomplete(some(rule)) {
    rule.keeps_to(constraints)
  }

  var sheet = Worksheet { names: equation.names, budget: Budget.new(limit) }
  outcome = find_all(equation.quadratic, edit sheet) catch OutOfWork(_) { :incomplete(none) }
  :infinite(whole_rule) = outcome else return answer_from_search(sheet, outcome, constraints)

  Narrowed { rule, total } = narrow(whole_rule, constraints, edit sheet.budget) catch OutOfWork(_) {
    return answer_from_search(sheet, :incomplete(none), constraints)
  }

  (listed, pairs) = list(rule, total, constraints, count, edit sheet.budget) catch OutOfWork(_) {
    return Answer { steps: sheet.steps, outcome: :incomplete(rule), pairs: [] }
  }

  Answer { steps: sheet.steps, outcome: listed, pairs }
}

fn answer_from_search(
  take sheet: Worksheet,
  take outcome: Outcome,
  constraints: Constraints,
) -> Answer {
  sheet.found.retain(pair => constraints.admit(pair))
  pairs = smallest_first(sheet.found)
  Answer {
    steps: sheet.steps,
    outcome: if outcome is :finite { verdict_on(pairs, constraints) } else { outcome },
    pairs,
  }
}
