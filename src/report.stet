// Writes an answer out for the user.
import ./algebra { Point }
import ./answer { Answer, Rule }
import ./formula { Formula }
import ./notation { Names, point_text }
import ./parse { Equation }
import ./substitution { Substitution }

pub fn report(equation: Equation, answer: Answer) -> Text {
  names = equation.names
  var text = "Equation: {names.quadratic(equation.quadratic)} = 0\n"
  for step in answer.steps { text.add("{step}\n") }
  "{text}\n{conclusion(answer, names)}"
}

fn conclusion(answer: Answer, names: Names) -> Text {
  pairs = answer.pairs
  match answer.outcome {
    :unsolvable(:obstruction(why)) => "No solutions. Obstruction: {why}.\n"
    :unsolvable(:completed_search(what)) => "No solutions. Completed search: {what}.\n"
    :every_pair => "Every pair of whole numbers is a solution.\n"
    :finite => listing("Exactly {pairs.size.with_noun("solution", "solutions")}", pairs, names)
    :infinite(rule) => "Infinitely many solutions.\n"
      + listing("The smallest {pairs.size}", pairs, names)
      + rule_text(rule, names)
    :incomplete(some(rule)) => "Incomplete: the work limit was reached while listing the smallest "
      + "solutions. Raise --limit or lower --count.\n"
      + rule_text(rule, names)
    :incomplete(none) => "Incomplete: the work limit was reached, so solutions may be missing. "
      + "Raise --limit to go further.\n"
      + if pairs.is_empty() { "" } else { listing("Found so far", pairs, names) }
  }
}

fn listing(title: Str, pairs: [Point], names: Names) -> Text {
  var text = "{title}, as {names.pair()}:\n"
  for pair in pairs { text.add("  {point_text(pair)}\n") }
  text
}

fn rule_text(rule: Rule, names: Names) -> Text {
  match rule {
    :formulas(formulas) => formulas_text(formulas, names)
    :recurrence(recurrence, starts) => listing(
      "All solutions come from these starts",
      starts,
      names,
    )
      + "by repeating this step:\n{step_text(recurrence.forward, names)}"
      + "or its inverse:\n{step_text(recurrence.backward, names)}"
  }
}

fn formulas_text(formulas: [Formula], names: Names) -> Text {
  t = ["t", "k", "j"].first_where(letter => letter != names.x and letter != names.y)
    else panic("two unknowns can't use three letters")
  var text = "All solutions, where {t} is any whole number:\n"
  for formula in formulas {
    text.add("  {names.x} = {formula.x.written_in(t)}, {names.y} = {formula.y.written_in(t)}\n")
  }

  text
}

fn step_text(step: Substitution, names: Names) -> Text {
  "  {names.x}' = {names.linear(step.x)}, {names.y}' = {names.linear(step.y)}\n"
}
