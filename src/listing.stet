// Decides which of a narrowed rule's pairs are listed, and under what verdict.
import big { Integer }
import ./algebra { Pair, Point, lists }
import ./answer { Outcome, Rule }
import ./budget { Budget }
import ./constraints { Constraints }
import ./smallest { Count, Shortlist, are_ascending, smallest_first }
import ./whole { is_less, whole }

// If the conditions cut more than this many from infinitely many, they needn't all be listed.
const longest_cut_list = 1000

// `rule` and `total` are what `narrow` gave.
pub fn list(
  rule: Rule,
  total: Integer?,
  constraints: Constraints,
  count: Count,
  edit budget: Budget,
) -> (Outcome, List<Point>) {
  claim fails == (Budget.spend failed)
  claim if succeeds { are_ascending(result.1) }
  claim if succeeds {
    match result.0 {
      :unsolvable(_) | :finite => true
      :counted(shown, _) => shown == rule
      :infinite(shown) => shown == rule and total is none
      :every_pair | :incomplete(_) => false
    }
  }

  claim if succeeds {
    every pair: Pair {
      if rule.gives(pair) and constraints.hold_at(pair) { result.0.accounts_for(result.1, pair) }
    }
  }

  // There's nothing to list, so the limit can't leave an answer with an empty rule.
  if rule.is_empty() { return (verdict_on([], constraints), []) }

  if total is some(n) and not is_less(whole(max(longest_cut_list, count)), n) {
    pairs = list_all(rule, constraints, edit budget)
    return (verdict_on(pairs, constraints), pairs)
  }

  smallest = list_smallest(rule, constraints, count, edit budget)
  (if total is some(n) { :counted(rule, n) } else { :infinite(rule) }, smallest)
}

// The verdict on an equation that has solutions, of which just these meet the constraints.
pub fn verdict_on(pairs: [Point], constraints: Constraints) -> Outcome {
  if not pairs.is_empty() { return :finite }
  if not constraints.conditions.are_given() {
    return :unsolvable(:completed_search("a divisor is zero at every pair that's left"))
  }

  :unsolvable(:completed_search("no solution of the equation meets the conditions"))
}

// For a rule that has a total.
fn list_all(rule: Rule, constraints: Constraints, edit budget: Budget) -> List<Point> {
  claim fails == (Budget.spend failed)
  claim if succeeds { are_ascending(result) }
  claim if succeeds {
    every pair: Pair {
      if rule.gives(pair) and constraints.hold_at(pair) { lists(result, pair) }
    }
  }

  match rule {
    :formulas(formulas) => {
      var pairs = List<Point>()
      for at, formula in formulas {
        invariant every pair: Pair {
          every i in 0..at {
            if formulas[i].gives(pair) { lists(pairs, pair) }
          }
        }

        pairs += formula.all_pairs(edit budget)
      }

      smallest_first(pairs)
    }
    :recurrence(recurrence, starts) =>
      recurrence.sift(starts, constraints, edit budget).pairs else panic("a chain has no end")
  }
}

fn list_smallest(
  rule: Rule,
  constraints: Constraints,
  count: Count,
  edit budget: Budget,
) -> List<Point> {
  claim fails == (Budget.spend failed)
  claim if succeeds { are_ascending(result) }

  var shortlist = Shortlist.new(count)
  match rule {
    :formulas(formulas) => for formula in formulas {
      formula.offer_smallest(edit shortlist, edit budget)
    }
    :recurrence(recurrence, starts) =>
      recurrence.offer_smallest(starts, constraints, edit shortlist, edit budget)
  }

  shortlist.into_list()
}
