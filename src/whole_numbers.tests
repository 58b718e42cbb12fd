import random

fn constraint(coefficients: [Int], limit: Int) -> Constraint {
  terms =
    List.filled_by(coefficients.size, at => Term { variable: at, coefficient: coefficients[at] })
  Constraint { terms: terms.filter(term => term.coefficient != 0), limit }
}

fn Problem.accepts(self, numbers: [Int]) -> Bool {
  numbers.all(number => number >= 0)
    and @constraints.all(
      it => it.terms.sum(term => term.coefficient * numbers[term.variable]) <= it.limit
    )
}

// Four variables from 0 to 3. Some constraints come with their opposite, since it's equations that
// most often have solutions only in fractions.
fn random_problem(seed: Int) -> Problem {
  var rng = random.new(seed)
  var constraints = List.filled_by(4, at => {
    Constraint { terms: [Term { variable: at, coefficient: 1 }], limit: 3 }
  })

  for _ in 0..=rng.below(3) {
    coefficients = List.filled_by(4, _ => rng.below(19) - 9)
    limit = rng.below(21) - 10
    constraints.push(constraint(coefficients, limit))
    if rng.chance(0.5) {
      constraints.push(constraint(coefficients.map(it => -it), -limit))
    }
  }

  hints = List.filled_by(rng.below(4), at => Hint { variable: at, constraint: at })
  Problem { variables: 4, count_variables: rng.below(3), constraints, hints }
}

test "agrees with trying every combination, on any attempt" {
  attempt = each(0, 1, 7)
  var solved = 0
  for seed in 0..3_000 {
    problem = random_problem(seed)
    var budget = Budget { work_left: 10_000_000 }
    if solve(problem, edit budget, attempt) is some(numbers) {
      expect problem.accepts(numbers)
      solved += 1
    } else {
      for n in 0..256 {
        expect not problem.accepts([n % 4, n / 4 % 4, n / 16 % 4, n / 64])
      }
    }
  }

  expect 1_000 < solved < 2_500
}

// With fractions, each triangle would hold one and a half couples.
test "sees that forty triangles hold only forty couples, without trying each way to choose them" {
  var constraints = List<Constraint>()
  for triangle in 0..40 {
    for (a, b) in [(0, 1), (1, 2), (0, 2)] {
      terms = [a, b].map(side => Term { variable: 3 * triangle + side, coefficient: 1 })
      constraints.push(Constraint { terms, limit: 1 })
    }
  }

  couples = each(40, 41)
  constraints.push(constraint(List.filled(120, -1), -couples))
  var budget = Budget { work_left: 10_000_000 }
  found = solve(Problem { variables: 120, count_variables: 0, constraints }, edit budget)
  expect (found is not none) == (couples == 40)
}
