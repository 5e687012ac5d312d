// Why a continued fraction finds a solution if there is one, and finds the least.
//
// Each stage of it is a quadratic form, and each term is a change of coordinates that carries the
// solutions of one form to those of the next. Going forward or backward always brings a solution
// nearer to (1, 0), which is where the search would have seen it.
part of pell

// The search for X^2 - dY^2 = target * q, among the pairs for which q divides X + pY.
spec data Search { d: Int, p: Int, q: Int, target: Int }

spec fn Search.is_valid(self) -> Bool {
  is_radicand(@d)
    and @q > 0
    and divides(@q, @d - @p * @p)
    and (@target.abs() == 1 or (@target == 2 and @q == 2 and 0 <= @p <= 1 and (@d - @p) % 4 == 0))
}

spec fn Search.is_solved_by(self, pair: Pair) -> Bool {
  norm(pair, @d) == @target * @q and divides(@q, pair.x + @p * pair.y)
}

// Whether the pair is positive, and no positive solution has a smaller Y.
spec fn Search.is_least(self, least: Pair) -> Bool {
  least.x > 0 and least.y > 0 and every pair: Pair {
    if pair.x > 0 and pair.y > 0 and @is_solved_by(pair) { pair.y >= least.y }
  }
}

// The form sign * (qA^2 - 2pAB - rB^2), in which (A, B) stands for A * latest + B * previous.
spec data Stage { p: Int, q: Int, r: Int, sign: Int, latest: Pair, previous: Pair }

spec fn Stage.value(self, at: Pair) -> Int {
  @sign * (@q * at.x * at.x - 2 * @p * at.x * at.y - @r * at.y * at.y)
}

spec fn Stage.term(self, root: Int) -> Int {
  opaque
  if @q == 0 {
    0
  } else {
    (@p + root + if @q < 0 { 1 } else { 0 }).floor_div(@q)
  }
}

spec fn next_convergent(term: Int, latest: Pair, previous: Pair) -> Pair {
  Pair { x: term * latest.x + previous.x, y: term * latest.y + previous.y }
}

spec fn Stage.after(self, term: Int) -> Stage {
  Stage {
    p: term * @q - @p,
    q: @r + 2 * term * @p - term * term * @q,
    r: @q,
    sign: -@sign,
    latest: next_convergent(term, @latest, @previous),
    previous: @latest,
  }
}

spec fn carried(at: Pair, term: Int) -> Pair { Pair { x: at.y, y: at.x - term * at.y } }

// `root` is sqrt(d), rounded down.
spec data Expansion { search: Search, root: Int }

spec fn Expansion.is_valid(self) -> Bool {
  @search.is_valid() and @root >= 0 and @root * @root < @search.d < (@root + 1) * (@root + 1)
}

spec fn Expansion.stage(self, k: Int) -> Stage {
  decreases k

  if k > 0 { return @stage(k - 1).after(@stage(k - 1).term(@root)) }
  Stage {
    p: @search.p,
    q: @search.q,
    r: cofactor(@search.d - @search.p * @search.p, @search.q),
    sign: 1,
    latest: Pair { x: @search.q, y: 0 },
    previous: Pair { x: -@search.p, y: 1 },
  }
}

spec fn Expansion.term(self, k: Int) -> Int { @stage(k).term(@root) }

spec fn Expansion.hits(self, k: Int) -> Bool { @stage(k).sign * @stage(k).q == @search.target }

spec fn Expansion.misses_up_to(self, last: Int) -> Bool {
  decreases last

  last <= 0 or (not @hits(last) and @misses_up_to(last - 1))
}

proof fn misses_each(expansion: Expansion, k: Int, last: Int) {
  decreases last
  require 1 <= k <= last, expansion.misses_up_to(last)
  claim not expansion.hits(k)

  if k < last { misses_each(expansion, k, last - 1) }
}

spec fn Stage.belongs_to(self, search: Search) -> Bool {
  (d, scale) = (search.d, search.q * @sign)
  @sign.abs() == 1
    and @q * @r == d - @p * @p
    and norm(@latest, d) == scale * @q
    and norm(@previous, d) == -scale * @r
    and @latest.x * @previous.x - d * @latest.y * @previous.y == -scale * @p
    and divides(search.q, @latest.x + search.p * @latest.y)
    and divides(search.q, @previous.x + search.p * @previous.y)
    and (search.target != 2 or (@q % 2 == 0 and @r % 2 == 0))
}

proof fn next_stage_belongs(search: Search, stage: Stage, term: Int) {
  require stage.belongs_to(search)
  claim stage.after(term).belongs_to(search)

  (latest, previous, d) = (stage.latest, stage.previous, search.d)
  next = stage.after(term)
  cross = latest.x * previous.x - d * latest.y * previous.y
  divides_combination(
    search.q,
    latest.x + search.p * latest.y,
    previous.x + search.p * previous.y,
    term,
    1,
  )
  prove norm(next.latest, d) == term * term * norm(latest, d) + 2 * term * cross + norm(previous, d)
  prove next.latest.x * latest.x - d * next.latest.y * latest.y == term * norm(latest, d) + cross
  if search.target == 2 {
    prove next.q == 2 * (stage.r / 2 + term * stage.p - term * term * (stage.q / 2))
  }
}

proof fn each_stage_belongs(expansion: Expansion, k: Int) {
  require expansion.is_valid(), k >= 0
  claim expansion.stage(k).belongs_to(expansion.search)

  search = expansion.search
  if k == 0 {
    is_multiple(search.q, 1, search.q)
  } else {
    each_stage_belongs(expansion, k - 1)
    next_stage_belongs(search, expansion.stage(k - 1), expansion.term(k - 1))
  }
}

// What a reduced quotient has, and passes on: it's above one, and its conjugate is negative.
spec fn Stage.is_settled(self, root: Int) -> Bool { @p <= root and 0 < @q <= root + @p }

proof fn next_stage_is_settled(stage: Stage, root: Int, d: Int) {
  require stage.is_settled(root), stage.q * stage.r == d - stage.p * stage.p
  require root * root < d < (root + 1) * (root + 1)
  claim stage.r > 0 and stage.term(root) >= 1 and stage.after(stage.term(root)).is_settled(root)

  term = stage.term(root)
  next = stage.after(term)
  prove root - stage.q < next.p <= root
  prove stage.q * next.q == d - next.p * next.p
}

proof fn stays_settled(expansion: Expansion, from: Int, k: Int) {
  decreases k
  require expansion.is_valid(), 0 <= from <= k, expansion.stage(from).is_settled(expansion.root)
  claim expansion.stage(k).is_settled(expansion.root)

  if k > from {
    stays_settled(expansion, from, k - 1)
    each_stage_belongs(expansion, k - 1)
    next_stage_is_settled(expansion.stage(k - 1), expansion.root, expansion.search.d)
  }
}

// Strictly between (0, 1) and (term, 1), the form is further from zero than q.
proof fn nothing_small_between(stage: Stage, term: Int, a: Int, b: Int) {
  require stage.q > 0, stage.r > 0, stage.after(term).q > 0, stage.sign.abs() == 1
  require a > 0, b > 0, a < term * b
  claim stage.value(Pair { x: a, y: b }).abs() > stage.q

  gap = term * b - a
  depth = -(stage.q * a * a - 2 * stage.p * a * b - stage.r * b * b)
  ends = stage.after(term).q * (a * b) + stage.r * (gap * b)
  prove term * (depth - stage.q * (a * gap)) == ends
  mul_nonnegative(stage.r, gap * b)
  prove depth - stage.q * (a * gap) > 0
}

// So a solution can't jump from one side of the first axis to the other.
proof fn cannot_jump(expansion: Expansion, k: Int, at: Pair) {
  require expansion.is_valid(), k >= 0, expansion.stage(k).is_settled(expansion.root)
  require expansion.stage(k).value(at) == expansion.search.target
  claim expansion.term(k) >= 1
  claim if at.x > 0 and at.y > 0 { carried(at, expansion.term(k)).y >= 0 }
  claim if at.x < 0 and at.y < 0 { carried(at, expansion.term(k)).y <= 0 }

  (stage, term) = (expansion.stage(k), expansion.term(k))
  each_stage_belongs(expansion, k)
  next_stage_is_settled(stage, expansion.root, expansion.search.d)
  if at.x > 0 and at.y > 0 and at.x < term * at.y { nothing_small_between(stage, term, at.x, at.y) }
  if at.x < 0 and at.y < 0 and at.x > term * at.y {
    nothing_small_between(stage, term, -at.x, -at.y)
  }
}

proof fn value_is_carried(stage: Stage, term: Int, at: Pair) {
  claim stage.after(term).value(carried(at, term)) == stage.value(at)
}

proof fn on_the_axis_is_a_hit(expansion: Expansion, k: Int, at: Pair) {
  require expansion.is_valid(),
    k >= 0,
    at.y == 0,
    expansion.stage(k).value(at) == expansion.search.target
  claim expansion.hits(k)

  signed = expansion.stage(k).sign * expansion.stage(k).q
  prove signed * (at.x * at.x) == expansion.search.target

  // The target is too small to have a larger square as a factor.
  prove at.x.abs() == 1
}

// Whether the stages from `first` up to `last` go full circle without a hit.
spec fn Expansion.circles(self, first: Int, last: Int) -> Bool {
  (a, b) = (@stage(first), @stage(last))
  1 <= first < last
    and @misses_up_to(last)
    and a.is_settled(@root)
    and a.p == b.p
    and a.q == b.q
    and a.r == b.r
    and a.sign == b.sign
}

proof fn circle_has_no_solution(expansion: Expansion, first: Int, last: Int, k: Int, at: Pair) {
  decreases at.size()
  require expansion.is_valid(), expansion.circles(first, last), first <= k <= last
  claim expansion.stage(k).value(at) != expansion.search.target

  if expansion.stage(k).value(at) == expansion.search.target {
    if at.y == 0 {
      on_the_axis_is_a_hit(expansion, k, at)
      misses_each(expansion, k, last)
    } else if (at.x > 0 and at.y > 0) or (at.x < 0 and at.y < 0) {
      now = if k == last { first } else { k }
      term = expansion.term(now)
      stays_settled(expansion, first, now)
      cannot_jump(expansion, now, at)
      value_is_carried(expansion.stage(now), term, at)
      circle_has_no_solution(expansion, first, last, now + 1, carried(at, term))
    } else {
      before = (if k == first { last } else { k }) - 1
      term = expansion.term(before)
      earlier = Pair { x: term * at.x + at.y, y: at.x }
      prove expansion.stage(before + 1) == expansion.stage(before).after(term)
      value_is_carried(expansion.stage(before), term, earlier)
      cannot_jump(expansion, before, earlier)
      if at.x == 0 {
        on_the_axis_is_a_hit(expansion, before, earlier)
        misses_each(expansion, before, last)
      } else {
        circle_has_no_solution(expansion, first, last, before, earlier)
      }
    }
  }
}

// A pair's (A, B) at stage k.
spec fn Expansion.coordinates(self, pair: Pair, k: Int) -> Pair {
  decreases k

  if k > 0 { return carried(@coordinates(pair, k - 1), @term(k - 1)) }
  Pair { x: cofactor(pair.x + @search.p * pair.y, @search.q), y: pair.y }
}

proof fn solution_is_carried(expansion: Expansion, pair: Pair, k: Int) {
  require expansion.is_valid(), expansion.search.is_solved_by(pair), k >= 0
  claim expansion.stage(k).value(expansion.coordinates(pair, k)) == expansion.search.target
  claim pair.y
    == expansion.coordinates(pair, k).x * expansion.stage(k).latest.y
      + expansion.coordinates(pair, k).y * expansion.stage(k).previous.y

  (search, at) = (expansion.search, expansion.coordinates(pair, k))
  if k == 0 {
    prove pair.x == at.x * search.q - search.p * pair.y
  } else {
    solution_is_carried(expansion, pair, k - 1)
    prove expansion.stage(k) == expansion.stage(k - 1).after(expansion.term(k - 1))
  }
}

proof fn full_circle_rules_out(expansion: Expansion, first: Int, last: Int) {
  require expansion.is_valid(), 1 <= first < last, expansion.misses_up_to(last)
  require expansion.stage(first).is_settled(expansion.root)
  require expansion.stage(first).p == expansion.stage(last).p,
    expansion.stage(first).q == expansion.stage(last).q
  require expansion.stage(first).sign == expansion.stage(last).sign
  claim every pair: Pair { not expansion.search.is_solved_by(pair) }

  each_stage_belongs(expansion, first)
  each_stage_belongs(expansion, last)
  zero_product(expansion.stage(first).q, expansion.stage(first).r - expansion.stage(last).r)
  prove every pair: Pair { not expansion.search.is_solved_by(pair) } by {
    if expansion.search.is_solved_by(pair) {
      solution_is_carried(expansion, pair, first)
      circle_has_no_solution(expansion, first, last, first, expansion.coordinates(pair, first))
    }
  }
}

// The search for a unit is settled from its first stage on.
proof fn convergents_are_positive(expansion: Expansion, k: Int) {
  spec stage = expansion.stage(k)

  require expansion.is_valid(), expansion.search.target == 2, k >= 0

  claim stage.is_settled(expansion.root)
  claim stage.latest.x > 0 and stage.latest.x + stage.previous.x > 0
  claim stage.previous.y >= 0
    and if k == 0 { stage.latest.y == 0 and stage.previous.y == 1 } else { stage.latest.y > 0 }

  if k > 0 {
    before = expansion.stage(k - 1)
    convergents_are_positive(expansion, k - 1)
    each_stage_belongs(expansion, k - 1)
    next_stage_is_settled(before, expansion.root, expansion.search.d)
  }
}

proof fn solution_stays_ahead(expansion: Expansion, pair: Pair, k: Int) {
  spec at = expansion.coordinates(pair, k)

  require expansion.is_valid(), expansion.search.target == 2, k >= 0, expansion.misses_up_to(k - 1)
  require expansion.search.is_solved_by(pair), pair.x > 0, pair.y > 0

  claim at.x > 0 and at.y >= 0

  if k > 0 {
    before = expansion.coordinates(pair, k - 1)
    solution_stays_ahead(expansion, pair, k - 1)
    solution_is_carried(expansion, pair, k - 1)
    convergents_are_positive(expansion, k - 1)
    cannot_jump(expansion, k - 1, before)
    if k > 1 and before.y == 0 { on_the_axis_is_a_hit(expansion, k - 1, before) }
  }
}

proof fn first_hit_solves(expansion: Expansion, k: Int) {
  spec stage = expansion.stage(k)

  require expansion.is_valid(), k >= 1, expansion.misses_up_to(k - 1), expansion.hits(k)

  claim expansion.search.is_solved_by(stage.latest)
  claim if expansion.search.target == 2 { expansion.search.is_least(stage.latest) }

  each_stage_belongs(expansion, k)
  if expansion.search.target == 2 {
    convergents_are_positive(expansion, k)
    prove every pair: Pair {
      if pair.x > 0 and pair.y > 0 and expansion.search.is_solved_by(pair) {
        pair.y >= stage.latest.y
      }
    } by {
      solution_stays_ahead(expansion, pair, k)
      solution_is_carried(expansion, pair, k)
    }
  }
}

// Whether these are the expansion's first terms.
spec fn Expansion.begins_with(self, terms: [Integer]) -> Bool {
  every k in 0..terms.size { terms[k].value() == @term(k) }
}

spec fn CompleteQuotient.is_at(self, stage: Stage) -> Bool {
  @p.value() == stage.p and @q.value() == stage.q
}

proof fn follows_expansion(expansion: Expansion, k: Int, term: Int, p: Int, q: Int) {
  spec stage = expansion.stage(k)

  require expansion.is_valid(), k >= 0, stage.q != 0
  require term == (stage.p + expansion.root + if stage.q < 0 { 1 } else { 0 }).floor_div(stage.q)
  require p == term * stage.q - stage.p, q * stage.q == expansion.search.d - p * p

  claim term == expansion.term(k)
  claim p == expansion.stage(k + 1).p
    and q == expansion.stage(k + 1).q
    and -stage.sign == expansion.stage(k + 1).sign

  each_stage_belongs(expansion, k)
  zero_product(stage.q, q - stage.after(term).q)
}
