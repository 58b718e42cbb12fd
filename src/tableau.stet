// Linear equations over variables that can't be negative, and the dual simplex method to solve
// them. The arithmetic is exact, so an answer never hangs on rounding, and is the same on every
// machine.

// Keeps `a * b + c * d` inside an Int, for any numbers in a row.
const max_magnitude = 1 << 30

// The work or the memory ran out, or the numbers grew too large, before the question was settled.
pub data GaveUp {}

// Work is counted in terms visited, and not in time, so that a replay stops at the same point.
// Memory is counted in terms too, which take 16 to 32 bytes each.
pub data Budget { work_left: Int, max_terms: Int = 2_000_000 }

pub fn Budget.spend(edit self, work: Int) {
  @work_left -= work
  if @work_left < 0 { fail GaveUp {} }
}

pub data Term { variable: Int, coefficient: Int }

// The equation `scale * variable = constant + terms`, where the scale is positive and the terms are
// in order of their variables. A variable with no row of its own stands at 0, so this one stands at
// `constant / scale`.
pub data Row { variable: Int, scale: Int = 1, constant: Int, terms: List<Term> }

fn Row.coefficient(self, variable: Int) -> Int {
  at = @terms.partition_point(term => term.variable < variable)
  if @terms.get(at) is some(term) and term.variable == variable { term.coefficient } else { 0 }
}

// The same equation, with `variable` on its left.
fn Row.solved_for(self, variable: Int) -> Row {
  coefficient = @coefficient(variable)
  sign = coefficient.sign()
  var terms = @terms
    .filter(term => term.variable != variable)
    .map(term => Term { ..term, coefficient: -sign * term.coefficient })

  at = terms.partition_point(term => term.variable < @variable)
  terms.insert(at, Term { variable: @variable, coefficient: sign * @scale })
  Row { variable, scale: coefficient.abs(), constant: -sign * @constant, terms }
}

// Replaces the variable that `definition` defines, if this row has it.
fn Row.substitute(edit self, definition: Row, edit budget: Budget) {
  factor = @coefficient(definition.variable)
  if factor == 0 { return }

  budget.spend(@terms.size + definition.terms.size)
  @terms = combine(@terms, definition.scale, definition.terms, factor, definition.variable)
  @constant = @constant * definition.scale + factor * definition.constant
  @scale *= definition.scale
  @reduce()
}

// Returns `left * left_factor + right * right_factor`, without the variable `dropped`.
fn combine(
  left: [Term],
  left_factor: Int,
  right: [Term],
  right_factor: Int,
  dropped: Int,
) -> List<Term> {
  var sum = List<Term>(), i = 0, j = 0
  sum.reserve(left.size + right.size)
  while i < left.size or j < right.size {
    next_left = if i < left.size { left[i].variable } else { Int.max_value() }
    next_right = if j < right.size { right[j].variable } else { Int.max_value() }
    variable = min(next_left, next_right)
    var coefficient = 0
    if next_left == variable {
      coefficient += left[i].coefficient * left_factor
      i += 1
    }

    if next_right == variable {
      coefficient += right[j].coefficient * right_factor
      j += 1
    }

    if coefficient != 0 and variable != dropped { sum.push(Term { variable, coefficient }) }
  }

  sum
}

// Puts the row in its lowest terms.
fn Row.reduce(edit self) {
  var divisor = @scale.gcd(@constant)
  for term in @terms {
    if divisor == 1 { break }
    divisor = divisor.gcd(term.coefficient)
  }

  if divisor > 1 {
    @scale /= divisor
    @constant /= divisor
    for edit term in @terms { term.coefficient /= divisor }
  }

  is_too_large = max(@scale, @constant.abs()) > max_magnitude
    or @terms.any(term => term.coefficient.abs() > max_magnitude)
  if is_too_large { fail GaveUp {} }
}

// `cost` says what it costs to raise each variable that stands at 0. Any solution will do, but
// looking for the cheapest keeps the method from going around in circles.
pub type Tableau { pub readonly rows: List<Row> = [], cost: Row, variable_count: Int }

// Starts with a variable for each cost, all at 0. A variable whose cost is negative has to be
// given a row by `pivot` before the tableau is settled.
pub fn Tableau.new(costs: [Int]) -> Tableau {
  terms = List.filled_by(costs.size, variable => Term { variable, coefficient: costs[variable] })
  Tableau { cost: Row { variable: -1, constant: 0, terms }, variable_count: costs.size }
}

pub fn Tableau.term_count(self) -> Int { @cost.terms.size + @rows.sum(row => row.terms.size) }

// Demands that `(constant + terms) / scale` isn't negative, by giving that value a variable of its
// own. The terms have to be in order, and of variables that have no row.
pub fn Tableau.demand(edit self, constant: Int, take terms: List<Term>, scale: Int = 1) {
  @rows.push(Row { variable: @variable_count, scale, constant, terms })
  @variable_count += 1
}

// Moves to the cheapest solution, which may have fractions. Returns false if there is none.
pub fn Tableau.settle(edit self, edit budget: Budget) -> Bool {
  while @shortest_negative_row() is some(at) {
    entering = @cheapest_to_raise(@rows[at]) else return false
    @pivot(at, entering, edit budget)
  }

  true
}

// A pivot adds its row to others, so taking the shortest keeps them all short.
fn Tableau.shortest_negative_row(self) -> Int? {
  var best: Int? = none
  for at, row in @rows {
    if row.constant >= 0 { continue }
    if best is some(other) and @rows[other].terms.size <= row.terms.size { continue }
    best = at
  }

  best
}

// The variable that raises this row for the least cost, or none if nothing can raise it.
fn Tableau.cheapest_to_raise(self, row: Row) -> Int? {
  var best: Int? = none, best_cost = 1, best_gain = 0
  for term in row.terms {
    if term.coefficient <= 0 { continue }
    cost = @cost.coefficient(term.variable)
    if cost * best_gain < best_cost * term.coefficient {
      best = term.variable
      best_cost = cost
      best_gain = term.coefficient
    }
  }

  best
}

// Makes row `at` define `entering`, so that the variable which it defined goes to 0.
pub fn Tableau.pivot(edit self, at: Int, entering: Int, edit budget: Budget) {
  budget.spend(@rows.size)
  definition = @rows[at].solved_for(entering)
  var terms = 0
  for index, edit row in @rows {
    if index != at { row.substitute(definition, edit budget) }
    terms += row.terms.size
    if terms > budget.max_terms { fail GaveUp {} }
  }

  @cost.substitute(definition, edit budget)
  @rows[at] = definition
}
