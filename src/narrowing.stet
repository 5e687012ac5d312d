// Narrows a rule for all of an equation's solutions to those that meet the constraints.
import big { Integer }
import ./algebra { Pair }
import ./answer { Rule }
import ./budget { Budget }
import ./constraints { Constraints }
import ./formula { Formula, count_pairs }
import ./whole { whole }

// `total` is how many of the rule's pairs meet the constraints, or none if infinitely many do.
pub data Narrowed { rule: Rule, total: Integer? }

// With no constraints, this changes nothing and costs no work.
pub fn narrow(rule: Rule, constraints: Constraints, edit budget: Budget) -> Narrowed {
  claim fails == (Budget.spend failed)
  claim if succeeds { result.rule.keeps_to(constraints) }
  claim if succeeds and result.total is none { result.rule.has_tail_within(constraints) }
  claim if succeeds {
    every pair: Pair {
      if rule.gives(pair) and constraints.hold_at(pair) { result.rule.gives(pair) }
    }
  }

  match rule {
    :formulas(formulas) => {
      kept = narrow_formulas(formulas, constraints, edit budget)
      total = count_pairs(kept)
      Narrowed { rule: :formulas(kept), total }
    }
    :recurrence(recurrence, starts) => {
      sifted = recurrence.sift(starts, constraints, edit budget)
      total = sifted.pairs.map(pairs => whole(pairs.size))
      Narrowed { rule: :recurrence(recurrence, sifted.starts), total }
    }
  }
}

fn narrow_formulas(
  formulas: [Formula],
  constraints: Constraints,
  edit budget: Budget,
) -> List<Formula> {
  claim fails == (Budget.spend failed)
  claim if succeeds {
    every formula in result { formula.keeps_to(constraints) }
  }

  claim if succeeds {
    every pair: Pair {
      if constraints.hold_at(pair) and (any formula in formulas { formula.gives(pair) }) {
        any formula in result { formula.gives(pair) }
      }
    }
  }

  var kept = List<Formula>()
  for formula in formulas {
    narrowed = formula.narrowed(constraints, edit budget)
    if not narrowed.ranges.is_empty() { kept.push(narrowed) }
  }

  kept
}
