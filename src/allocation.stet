// Hands out a lot's spots. Cars are first promised room, one at a time, and then choose, one at a
// time. No promise or choice is accepted if it would break an earlier one.
import ./garage { CarSize }
import ./method { Method, Version }
import ./lot { Kind, Lot, Plan }
import ./room
import ./tableau { Budget, GaveUp }

// Why a car didn't get something. `no_room` means that a promised car would have been left out, and
// `undecided` that the search for room reached its limit without an answer.
pub type Refusal = too_small | not_accessible | taken | no_trust | no_room | undecided

// How much searching one question may take, and the whole allocation.
pub data Effort { per_question: Int = 200_000_000, in_all: Int = 10_000_000_000 }

// `settled` has the cars that have chosen. `plan` has those in the same spots, and every other
// promised car somewhere, so it shows that the promises can be kept. `is_exact` says that no
// search has been undecided.
pub type Allocation {
  lot: Lot,
  settled: Plan,
  plan: Plan,
  effort: Effort,
  method: Method,
  pub readonly is_exact: Bool = true,
}

pub fn Allocation.new(
  take lot: Lot,
  effort: Effort,
  version: Version = method.latest,
) -> Allocation {
  empty = Plan(lot)
  Allocation { lot, settled: empty, plan: empty, effort, method: method.of(version) }
}

pub fn Allocation.is_promised(self, car: Int) -> Bool { @plan.spot_of(car) is not none }
pub fn Allocation.spot_of(self, car: Int) -> Int? { @settled.spot_of(car) }

// Promises room to a car that has no promise yet, or says why not.
pub fn Allocation.promise(edit self, car: Int, needs_bay: Bool) -> Refusal? {
  @lot.cars[car].kind.accessible = needs_bay
  for spot in 0..@lot.spots.size {
    if @plan.obstacle(@lot, car, spot) is none {
      @plan.park(@lot, car, spot)
      return none
    }
  }

  if @method.counts_first and @has_too_few_spots_for(car) { return :no_room }

  @replan(copy @settled, @waiting_with(@settled) + [car])
}

// Whether, with this car, more cars would need some size or larger than there are such spots. Once
// a garage is full, that's so for every car that's left, and searching for each of them would use
// up the effort that the choices need.
fn Allocation.has_too_few_spots_for(self, car: Int) -> Bool {
  cars = List.filled_by(@lot.cars.size, at => at).filter(at => at == car or @is_promised(at))
  CarSize.all.any(size => {
    cars.count(at => size.fits_in(@lot.cars[at].kind.size))
      > @lot.spots.count(spot => size.fits_in(spot.kind.size))
  })
}

// Settles a promised car in the first of `spots` that leaves room for the rest, if any does.
// Returns why it couldn't have each of those before that.
pub fn Allocation.choose(edit self, car: Int, spots: [Int]) -> List<Refusal> {
  var refusals = List<Refusal>(), by_shape = Map<(Kind, Kind?), Refusal>()
  for spot in spots {
    refusal = @obstacle(car, spot) else @make_room(car, spot, edit by_shape) else {
      @settled.park(@lot, car, spot)
      break
    }

    refusals.push(refusal)
  }

  refusals
}

fn Allocation.obstacle(self, car: Int, spot: Int) -> Refusal? {
  match try @settled.obstacle(@lot, car, spot) {
    :too_small => :too_small
    :not_accessible => :not_accessible
    :taken => :taken
    :no_trust => :no_trust
  }
}

// Changes the plan so that it has this car in this spot, or says why not. `by_shape` remembers this
// car's refusals, since empty singles or pairs of the same kinds get the same answer.
fn Allocation.make_room(
  edit self,
  car: Int,
  spot: Int,
  edit by_shape: Map<(Kind, Kind?), Refusal>,
) -> Refusal? {
  // This needs no budget, so a car can always have the spot that the plan has it in.
  if @plan.with_swap(@lot, car, spot) is some(moved) {
    @plan = moved
    return none
  }

  shape = (@lot.spots[spot].kind, @lot.spots[spot].partner.map(other => @lot.spots[other].kind))
  is_like_others = @settled.car_beside(@lot, spot) is none
  if is_like_others and by_shape.get(shape) is some(known) { return known }

  var trial = copy @settled
  trial.park(@lot, car, spot)
  refusal = try @replan(trial, @waiting_with(trial))
  if is_like_others { by_shape[shape] = refusal }
  refusal
}

// The promised cars that `settled` doesn't have.
fn Allocation.waiting_with(self, settled: Plan) -> List<Int> {
  List
    .filled_by(@lot.cars.size, car => car)
    .filter(car => @is_promised(car) and settled.spot_of(car) is none)
}

// Replaces the plan with one that extends `settled` to all of `waiting`, or says why not. A search
// that has lost its way seldom recovers, so several short ones do better than one long one.
fn Allocation.replan(edit self, settled: Plan, waiting: [Int]) -> Refusal? {
  for attempt in 0..@method.attempts {
    allowed = min(@effort.per_question / @method.attempts, @effort.in_all)
    var budget = Budget { work_left: allowed }
    found = room.find(
      @lot,
      settled,
      waiting,
      @plan,
      edit budget,
      @method.max_circle,
      attempt,
    ) catch GaveUp(_) {
      @effort.in_all -= allowed - max(budget.work_left, 0)
      continue
    }

    @effort.in_all -= allowed - budget.work_left
    @plan = found else return :no_room
    return none
  }

  @is_exact = false
  :undecided
}
