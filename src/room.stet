// Answers the question that the draw keeps asking: is there still room for these cars?
//
// Sizes alone would make this a matter of counting, and trust alone a matching. Together they are
// neither, since who shares with whom decides which sizes of pair are needed. So it's posed as an
// integer program, with a variable for each way that two cars could share, and a count for each way
// of putting one shape of load in one shape of berth.
//
// A *circle* is a group of cars that can only share among themselves, as on a floor of a tower. A
// small one gets a variable for each of its few best arrangements instead. Otherwise the search
// tries the same ones over and over, with different cars of the same sizes.
import ./matchings { Edge }
import ./lot { Kind, Lot, Plan }
import ./tableau { Budget, Term }
import ./whole_numbers { Constraint, Hint, Problem }

// A *berth* is an empty single spot or an empty pair, and a *load* is one car or two that share.
// Those of the same shape are interchangeable.
data Shape { first: Kind, second: Kind? = none }

fn Shape.of_two(a: Kind, b: Kind) -> Shape {
  is_in_order = (Int(a.size), a.accessible) >= (Int(b.size), b.accessible)
  if is_in_order { Shape { first: a, second: b } } else { Shape { first: b, second: a } }
}

fn Shape.fits(self, berth: Shape) -> Bool {
  match (@second, berth.second) {
    (none, none) => @first.can_use(berth.first)
    (none, some(other)) => @first.can_use(berth.first) or @first.can_use(other)
    (some(_), none) => false
    (some(mate), some(other)) => (@first.can_use(berth.first) and mate.can_use(other))
      or (@first.can_use(other) and mate.can_use(berth.first))
  }
}

// A way for a waiting car to share a pair.
type Link =
  // These two waiting cars form a load.
  | share(Int, Int)
  // This car takes this spot, beside a car that's settled.
  | join(Int, Int)

// The two things that a link uses up. Spots are numbered after the cars.
fn Link.ends(self, lot: Lot) -> [Int; 2] {
  match self {
    :share(car, mate) => [car, mate]
    :join(car, spot) => [car, lot.cars.size + spot]
  }
}

// The shape of the link's waiting cars.
fn Link.shape(self, lot: Lot) -> Shape {
  match self {
    :share(car, mate) => shared_shape(lot, car, mate)
    :join(car, _) => shape_of(lot, car)
  }
}

fn Link.is_in(self, lot: Lot, plan: Plan) -> Bool {
  match self {
    :share(car, mate) => plan.spot_of(car) is some(spot) and plan.car_beside(lot, spot) == mate
    :join(car, spot) => plan.spot_of(car) == spot
  }
}

// Links that a circle can have all at once. The search starts from the one that `is_hinted`.
data Arrangement { circle: Int, links: List<Link>, is_hinted: Bool }

// What a variable stands for.
type Meaning =
  // How many of the arranged links of this shape are used.
  | use(Shape)
  // How many loads of the first shape go in berths of the second.
  | fill(Shape, Shape)
  // Whether a small circle offers these links.
  | arrange(Arrangement)
  // Whether this link, in a large circle, is used.
  | link(Link)

// What a constraint is about.
type Subject = end(Int) | circle(Int) | arranged(Shape) | berths(Shape) | loads(Shape)

// Returns `settled` with all the `waiting` cars added, or none if that can't be done. Fails with
// GaveUp if the budget runs out first. The search starts from `earlier`, so it's quickest when only
// a little of that plan has to change. Each `attempt` searches along a different path, and a
// circle is small if its links have at most `max_circle` different ends.
pub fn find(
  lot: Lot,
  settled: Plan,
  waiting: [Int],
  earlier: Plan,
  edit budget: Budget,
  max_circle: Int,
  attempt: Int = 0,
) -> Plan? {
  budget.spend(lot.spots.size + waiting.size)
  berths = empty_berths(lot, settled)
  (fills, links) = fills_and_links(lot, settled, waiting, berths)
  (uses, sharing) = by_circle(lot, links, earlier, max_circle, edit budget)
  meanings = uses + fills + sharing  // The counts come first, as a Problem asks.
  problem = pose(lot, waiting, berths, meanings, earlier)
  amounts = try whole_numbers.solve(problem, edit budget, attempt)
  plan_from(lot, settled, waiting, berths, meanings, amounts)
}

// The spots of each berth, by its shape.
fn empty_berths(lot: Lot, settled: Plan) -> Map<Shape, List<List<Int>>> {
  var berths = Map<Shape, List<List<Int>>>()
  for at, spot in lot.spots {
    if settled.car_in(at) is not none or settled.car_beside(lot, at) is not none { continue }
    match spot.partner {
      none => berths.get_or_insert(Shape { first: spot.kind }, []).push([at])
      some(other) => if at < other {
        berths.get_or_insert(Shape.of_two(spot.kind, lot.spots[other].kind), []).push([at, other])
      }
    }
  }

  berths
}

// Every way to fill a berth, and every link.
fn fills_and_links(
  lot: Lot,
  settled: Plan,
  waiting: [Int],
  berths: Map<Shape, List<List<Int>>>,
) -> (List<Meaning>, List<Link>) {
  is_waiting = Set.of(waiting)
  var loads = Set<Shape>(), links = List<Link>()
  for car in waiting {
    loads.add(shape_of(lot, car))
    for mate in lot.cars[car].mates {
      if settled.spot_of(mate) is some(taken) {
        spot = lot.spots[taken].partner else continue
        if settled.obstacle(lot, car, spot) is none { links.push(:join(car, spot)) }
      } else if car < mate and is_waiting.has(mate) {
        load = shared_shape(lot, car, mate)
        if not berths.any((berth, _) => load.fits(berth)) { continue }
        loads.add(load)
        links.push(:share(car, mate))
      }
    }
  }

  var fills = List<Meaning>()
  for load in loads {
    for berth, _ in berths {
      if load.fits(berth) { fills.push(:fill(load, berth)) }
    }
  }

  (fills, links)
}

// Returns the `use` variables, and then the variables that stand for these links.
fn by_circle(
  lot: Lot,
  links: [Link],
  earlier: Plan,
  max_circle: Int,
  edit budget: Budget,
) -> (List<Meaning>, List<Meaning>) {
  var colors = Map<Shape, Int>(), graph = List<Edge>()
  for link in links {
    graph.push(Edge {
      ends: link.ends(lot),
      color: colors.get_or_insert(link.shape(lot), colors.size),
    })
  }

  var shapes = Set<Shape>()
  var meanings = List<Meaning>()
  var is_arranged = List.filled(links.size, false)
  for circle, part in matchings.components(graph) {
    if part.nodes.size > max_circle { continue }

    var earlier_tally = List.filled(colors.size, 0)
    for at in part.edges {
      is_arranged[at] = true
      shapes.add(links[at].shape(lot))
      if links[at].is_in(lot, earlier) { earlier_tally[graph[at].color] += 1 }
    }

    best = matchings.best(graph, part, colors.size, edit budget)
    nearest = best.find_max_by(matching => overlap(matching.tally, earlier_tally))
    for at, matching in best {
      chosen = matching.edges.map(edge => links[edge])
      meanings.push(:arrange(Arrangement { circle, links: chosen, is_hinted: nearest == at }))
    }
  }

  for at, link in links {
    if not is_arranged[at] { meanings.push(:link(link)) }
  }

  (shapes.map(shape => Meaning.use(shape)), meanings)
}

fn overlap(a: [Int], b: [Int]) -> Int { List.filled_by(a.size, at => min(a[at], b[at])).sum() }

fn shape_of(lot: Lot, car: Int) -> Shape { Shape { first: lot.cars[car].kind } }

fn shared_shape(lot: Lot, a: Int, b: Int) -> Shape {
  Shape.of_two(lot.cars[a].kind, lot.cars[b].kind)
}

// No car or spot is used twice, no more berths are filled than there are, and every load has one.
// Each waiting car starts as a load of its own, and stops being one if it shares or joins. A small
// circle has one arrangement at most, whose links needn't all be used.
fn pose(
  lot: Lot,
  waiting: [Int],
  berths: Map<Shape, List<List<Int>>>,
  meanings: [Meaning],
  earlier: Plan,
) -> Problem {
  var sheet = Sheet {}, hints = List<Hint>()
  for shape, spots in berths { sheet.add_to_limit(:berths(shape), spots.size) }
  for car in waiting { sheet.add_to_limit(:loads(shape_of(lot, car)), -1) }

  for variable, meaning in meanings {
    match meaning {
      :fill(load, berth) => {
        sheet.add(:loads(load), variable, -1)
        sheet.add(:berths(berth), variable, 1)
      }
      :use(shape) => {
        sheet.add(:arranged(shape), variable, 1)
        sheet.add_link(shape, variable)
        hints.push(Hint { variable, constraint: sheet.position(:arranged(shape)) })
      }
      :arrange(Arrangement { circle, links, is_hinted }) => {
        sheet.add(:circle(circle), variable, 1)
        for link in links { sheet.add(:arranged(link.shape(lot)), variable, -1) }
        if is_hinted {
          hints.push(Hint { variable, constraint: sheet.position(:circle(circle)) })
        }
      }
      :link(link) => {
        ends = link.ends(lot)
        for end in ends { sheet.add(:end(end), variable, 1) }
        sheet.add_link(link.shape(lot), variable)
        if link.is_in(lot, earlier) {
          hints.push(Hint { variable, constraint: sheet.position(:end(ends[0])) })
        }
      }
    }
  }

  Problem {
    variables: meanings.size,
    count_variables: meanings.count(meaning => meaning is :use(_) | :fill(_, _)),
    constraints: take sheet.constraints,
    hints,
  }
}

// A problem's constraints, as they're being written.
data Sheet { constraints: List<Constraint> = [], positions: Map<Subject, Int> = Map() }

fn Sheet.position(edit self, subject: Subject) -> Int {
  if @positions.get(subject) is some(at) { return at }

  @positions[subject] = @constraints.size
  @constraints.push(Constraint { limit: if subject is :end(_) | :circle(_) { 1 } else { 0 } })
  @constraints.size - 1
}

fn Sheet.add_to_limit(edit self, subject: Subject, amount: Int) {
  at = @position(subject)
  @constraints[at].limit += amount
}

// Variables have to be added in order.
fn Sheet.add(edit self, subject: Subject, variable: Int, coefficient: Int) {
  at = @position(subject)
  edit terms = @constraints[at].terms
  if terms.last()?.variable == variable {
    terms[terms.size - 1].coefficient += coefficient
  } else {
    terms.push(Term { variable, coefficient })
  }
}

// A link's cars stop being loads of their own, and two that share become one.
fn Sheet.add_link(edit self, shape: Shape, variable: Int) {
  @add(:loads(Shape { first: shape.first }), variable, -1)
  if shape.second is some(mate) {
    @add(:loads(Shape { first: mate }), variable, -1)
    @add(:loads(shape), variable, 1)
  }
}

fn links_used(lot: Lot, meanings: [Meaning], amounts: [Int]) -> List<Link> {
  var used = List<Link>(), wanted = Map<Shape, Int>()
  for variable, meaning in meanings {
    if amounts[variable] == 0 { continue }
    match meaning {
      :use(shape) => wanted[shape] = amounts[variable]
      :fill(_, _) => {}
      :arrange(arrangement) => for link in arrangement.links {
        edit left = wanted.get_or_insert(link.shape(lot), 0)
        if left == 0 { continue }
        left -= 1
        used.push(link)
      }
      :link(link) => used.push(link)
    }
  }

  used
}

// Turns a solution's numbers back into cars in spots.
fn plan_from(
  lot: Lot,
  settled: Plan,
  waiting: [Int],
  take berths: Map<Shape, List<List<Int>>>,
  meanings: [Meaning],
  amounts: [Int],
) -> Plan {
  var plan = copy settled, loads = Map<Shape, List<List<Int>>>(), sharing = Set<Int>()
  for link in links_used(lot, meanings, amounts) {
    match link {
      :share(car, mate) => {
        loads.get_or_insert(shared_shape(lot, car, mate), []).push([car, mate])
        sharing.extend([car, mate])
      }
      :join(car, spot) => plan.park(lot, car, spot)
    }
  }

  for car in waiting {
    if plan.spot_of(car) is none and not sharing.has(car) {
      loads.get_or_insert(shape_of(lot, car), []).push([car])
    }
  }

  for variable, meaning in meanings {
    :fill(load, berth) = meaning else continue
    for _ in 0..amounts[variable] {
      // A solution may set aside more berths than there are loads.
      cars = loads.get_or_insert(load, []).pop() else break
      spots = berths.get_or_insert(berth, []).pop() else panic("a solution only fills what's there")
      park_load(edit plan, lot, cars, spots)
    }
  }

  if waiting.any(car => plan.spot_of(car) is none) { panic("a solution has a berth for each load") }
  plan
}

fn park_load(edit plan: Plan, lot: Lot, cars: [Int], take spots: List<Int>) {
  for at, car in cars {
    if not lot.cars[car].kind.can_use(lot.spots[spots[at]].kind) {
      spots.reverse()
      break
    }
  }

  for at, car in cars { plan.park(lot, car, spots[at]) }
}
