// Finds whole numbers, none negative, that meet some linear constraints, or shows that there are
// none. The method is branch and cut: solve with fractions allowed, and then rule each fraction
// out.
import ./tableau { Budget, GaveUp, Row, Tableau, Term }

// The terms add up to at most `limit`. They are in order of their variables.
pub data Constraint { terms: List<Term> = [], limit: Int }

// A variable to start as high as this constraint lets it be. No two hints may share a constraint.
pub data Hint { variable: Int, constraint: Int }

// The first `count_variables` are counts that sum up the others. The search prefers to change
// those, and settles them first. Hints change how fast a solution is found, and which one.
pub data Problem {
  variables: Int,
  count_variables: Int,
  constraints: List<Constraint>,
  hints: List<Hint> = [],
}

// Cuts settle most halves without a search, but a long run of them makes the numbers grow. Other
// fractions are quicker to branch on.
const max_cuts_per_branch = 20

// Returns a value for each variable, or none if there is no solution. Fails with GaveUp if the
// budget doesn't reach either answer. Each `attempt` searches along a different path.
pub fn solve(problem: Problem, edit budget: Budget, attempt: Int = 0) -> List<Int>? {
  var branches: List<Tableau> = [first_tableau(problem, attempt, edit budget)]
  while branches.pop() is some(popped) {
    var branch = popped
    if not settle_with_cuts(edit branch, edit budget) { continue }

    row = branch.rows.filter(is_fraction).min_by(it => it.variable)
      else return values(branch, problem.variables)

    budget.spend(branch.term_count() + branches.sum(it => it.rows.size))
    if branches.sum(it => it.term_count()) > budget.max_terms { fail GaveUp {} }

    // The row's variable is either at most `floor` or at least `floor + 1`.
    floor = row.constant / row.scale
    var lower = copy branch
    lower.demand(floor * row.scale - row.constant, negated(row.terms), row.scale)
    branch.demand(row.constant - (floor + 1) * row.scale, row.terms, row.scale)
    branches.push(lower)
    branches.push(branch)
  }

  none
}

fn first_tableau(problem: Problem, attempt: Int, edit budget: Budget) -> Tableau {
  budget.spend(problem.variables + problem.constraints.sum(it => it.terms.size))

  // The costs are uneven because ties between them stall the simplex method.
  var costs = List.filled_by(problem.variables, variable => {
    spread = variable * (7_919 + attempt * variable) + attempt
    if variable < problem.count_variables { 1 + spread % 13 } else { 256 + spread % 251 }
  })

  for hint in problem.hints { costs[hint.variable] = -costs[hint.variable] }

  var tableau = Tableau.new(costs)
  for constraint in problem.constraints {
    tableau.demand(constraint.limit, negated(constraint.terms))
  }

  for hint in problem.hints { tableau.pivot(hint.constraint, hint.variable, edit budget) }
  tableau
}

// Returns false if the branch has no solution in whole numbers. It may still leave fractions.
fn settle_with_cuts(edit branch: Tableau, edit budget: Budget) -> Bool {
  for _ in 0..max_cuts_per_branch {
    if not branch.settle(edit budget) { return false }

    at = best_row_to_cut(branch.rows) else return true
    add_cut(edit branch, copy branch.rows[at])
  }

  branch.settle(edit budget)
}

fn best_row_to_cut(rows: [Row]) -> Int? {
  List
    .filled_by(rows.size, at => at)
    .filter(at => is_fraction(rows[at]) and rows[at].scale == 2)
    .min_by(at => rows[at].terms.size)
}

// Gomory's cut. The row's variable can only be whole if its terms make up the constant's remainder,
// so their own remainders add up to at least that much.
fn add_cut(edit branch: Tableau, row: Row) {
  remainders = row.terms
    .map(term => Term { ..term, coefficient: (-term.coefficient).floor_mod(row.scale) })
    .filter(term => term.coefficient != 0)

  branch.demand(-(row.constant % row.scale), remainders, row.scale)
}

fn is_fraction(row: Row) -> Bool { row.constant % row.scale != 0 }

fn negated(terms: [Term]) -> List<Term> {
  terms.map(term => Term { ..term, coefficient: -term.coefficient })
}

fn values(branch: Tableau, variables: Int) -> List<Int> {
  var found = List.filled(variables, 0)
  for row in branch.rows {
    if row.variable < variables { found[row.variable] = row.constant / row.scale }
  }

  found
}
