fn term(variable: Int, coefficient: Int) -> Term { Term { variable, coefficient } }

// A variable's value, as a numerator and a denominator.
fn Tableau.value(self, variable: Int) -> (Int, Int) {
  row = @rows.first_where(it => it.variable == variable) else return (0, 1)
  divisor = row.constant.gcd(row.scale)
  (row.constant / divisor, row.scale / divisor)
}

// The demands 2x + y >= 2 and x + 3y >= 2, where x and y cost the same.
fn two_demands() -> Tableau {
  var tableau = Tableau.new([1, 1])
  tableau.demand(-2, [term(0, 2), term(1, 1)])
  tableau.demand(-2, [term(0, 1), term(1, 3)])
  tableau
}

test "finds the cheapest solution, as exact fractions" {
  var tableau = two_demands(), budget = Budget { work_left: 1_000 }
  expect tableau.settle(edit budget)
  expect tableau.value(0) == (4, 5) and tableau.value(1) == (2, 5)
}

test "finds that there is no solution" {
  var tableau = two_demands(), budget = Budget { work_left: 1_000 }
  tableau.demand(1, [term(0, -1), term(1, -1)])
  expect not tableau.settle(edit budget)
}

test "gives up when the budget runs out" {
  var tableau = two_demands()
  var budget = each(Budget { work_left: 3 }, Budget { work_left: 1_000, max_terms: 3 })
  expect tableau.settle(edit budget) fails GaveUp {}
}

test "gives up instead of overflowing" {
  var tableau = Tableau.new([1, 1]), budget = Budget { work_left: 1_000 }
  tableau.demand(-1, [term(0, 1_000_003), term(1, -1)])
  tableau.demand(-1, [term(0, -1), term(1, 1_000_033)])
  expect tableau.settle(edit budget) fails GaveUp {}
}
