// Writes an answer out for the user.
import ./algebra { Linear, Point }
import ./answer { Answer, Rule }
import ./conditions { Conditions }
import ./formula { Formula }
import ./notation { Names, on_one_line, point_text }
import ./parse { Equation }
import ./ranges { Range }
import ./substitution { Substitution }

pub spec fn says_incomplete(text: [u8]) -> Bool {
  any at in 0..text.size {
    appears_at(text, "\nIncomplete: the work limit was reached", at)
  }
}

// The last line has no newline.
pub fn report(equation: Equation, conditions: Conditions, answer: Answer) -> Text {
  claim if answer.outcome is :incomplete(_) { says_incomplete(result) }

  names = equation.names
  var text = "Equation: {names.quadratic(equation.quadratic)} = 0\n"
  if conditions.are_given() {
    text.add("Where: {on_one_line(conditions.typed.join(", "))}\n")
  }

  for step in answer.steps { text.add("{step}\n") }
  page = "{text}\n{conclusion(answer, names, conditions)}"
  prove if answer.outcome is :incomplete(_) {
    appears_at(page, "\nIncomplete: the work limit was reached", text.size)
  }

  page
}

fn conclusion(answer: Answer, names: Names, conditions: Conditions) -> Text {
  claim match answer.outcome {
    :unsolvable(:obstruction(_)) => result.starts_with("No solutions. Obstruction: ")
    :unsolvable(:completed_search(_)) => result.starts_with("No solutions. Completed search: ")
    :finite | :counted(_, _) => result.starts_with("Exactly ")
    :infinite(_) => result.starts_with("Infinitely many solutions.")
    :every_pair => result.starts_with("Every pair ")
    :incomplete(_) => result.starts_with("Incomplete: the work limit was reached")
  }

  pairs = answer.pairs
  divisors = answer.named_divisors
  match answer.outcome {
    :unsolvable(:obstruction(why)) => "No solutions. Obstruction: {why}."
    :unsolvable(:completed_search(what)) => "No solutions. Completed search: {what}."
    :every_pair if divisors.is_empty() => "Every pair of whole numbers is a solution."
    :every_pair => "Every pair of whole numbers with {nonzero_text(divisors, names)} is a solution."
    :finite => listing("Exactly {pairs.size.with_noun("solution", "solutions")}", pairs, names)
    :counted(rule, total) => "Exactly {total} solutions.\n"
      + smallest_listing(pairs, names)
      + rule_text(rule, names, conditions, divisors)
    :infinite(rule) => "Infinitely many solutions.\n"
      + smallest_listing(pairs, names)
      + rule_text(rule, names, conditions, divisors)
    :incomplete(some(rule)) => "Incomplete: the work limit was reached while listing the smallest "
      + "solutions. Raise --limit or lower --count.\n"
      + rule_text(rule, names, conditions, divisors)
    :incomplete(none) => "Incomplete: the work limit was reached, so solutions may be missing. "
      + "Raise --limit to go further."
      + if pairs.is_empty() { "" } else { "\n" + listing("Found so far", pairs, names) }
  }
}

fn listing(title: Str, pairs: [Point], names: Names) -> Text {
  var text = "{title}, as {names.pair()}:"
  for pair in pairs { text.add("\n  {point_text(pair)}") }
  text
}

fn smallest_listing(pairs: [Point], names: Names) -> Text {
  listing("The smallest {pairs.size}", pairs, names) + "\n"
}

fn rule_text(rule: Rule, names: Names, conditions: Conditions, divisors: [Linear]) -> Text {
  match rule {
    :formulas(formulas) => formulas_text(
      formulas,
      names,
      with_ranges: conditions.are_given() or formulas.any(formula => formula.ranges != [Range {}]),
    )
    :recurrence(recurrence, starts) => listing(
      "All solutions come from these starts",
      starts,
      names,
    )
      + "\nby repeating this step:\n{step_text(recurrence.forward, names)}"
      + "\nor its inverse:\n{step_text(recurrence.backward, names)}"
      + what_to_keep(conditions, divisors, names)
  }
}

fn what_to_keep(conditions: Conditions, divisors: [Linear], names: Names) -> Text {
  var text = ""
  if conditions.are_given() { text.add("\nKeep only the pairs that meet the conditions.") }
  if not divisors.is_empty() {
    text.add("\nKeep only the pairs with {nonzero_text(divisors, names)}.")
  }

  text
}

fn nonzero_text(divisors: [Linear], names: Names) -> Text {
  divisors.map(divisor => "{names.linear(divisor)} != 0").join(" and ")
}

fn formulas_text(formulas: [Formula], names: Names, with_ranges: Bool) -> Text {
  t = ["t", "k", "j"].first_where(letter => letter != names.x and letter != names.y)
    else panic("two unknowns can't use three letters")
  var text = "All solutions, where {t} is {if with_ranges { "a" } else { "any" }} whole number:"
  for formula in formulas {
    text.add("\n  {names.x} = {formula.x.written_in(t)}, {names.y} = {formula.y.written_in(t)}")
    if with_ranges {
      text.add(", for {formula.ranges.map(range => range.written_in(t)).join(" or ")}")
    }
  }

  text
}

fn step_text(step: Substitution, names: Names) -> Text {
  "  {names.x}' = {names.linear(step.x)}, {names.y}' = {names.linear(step.y)}"
}
