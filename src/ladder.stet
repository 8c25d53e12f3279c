// Which dilutions the lab can make exactly, in one tube or in a series of them.
//
// To dilute by p/q in whole microliters, a tube gets k * p of the source and k * (q - p) of
// diluent, for some whole k. That's called the multiple.
import ./measures { Limits }
import ./strength { Strength }

// Returns the smallest multiple at which both parts can be measured, or none if one tube can't make
// this dilution and give a draw of it.
pub fn least_multiple(factor: Strength, limits: Limits) -> Int? {
  (p, q) = (factor.numerator, factor.denominator)
  if p == q or most_from_a_tube(factor, limits) < limits.min_draw_ul { return none }

  least = limits.min_draw_ul.ceil_div(min(p, q - p))
  if least <= limits.tube_capacity_ul / q { least } else { none }
}

// Whether a full tube can give two draws, so that any volume can be split among such tubes.
pub fn is_roomy(factor: Strength, limits: Limits) -> Bool {
  most_from_a_tube(factor, limits) >= 2 * limits.min_draw_ul
}

// What can be drawn from a tube that's filled with as much of this dilution as fits.
fn most_from_a_tube(factor: Strength, limits: Limits) -> Int {
  limits.tube_capacity_ul / factor.denominator * factor.denominator - limits.tube_residue_ul
}

// ## The cheapest pair of tubes

// What a tube that dilutes by p/q has to draw, to give `volume_ul`. It's none if no tube can.
fn draw_for(volume_ul: Int, p: Int, q: Int, limits: Limits) -> Int? {
  multiple = max(
    limits.min_draw_ul.ceil_div(min(p, q - p)),
    (volume_ul + limits.tube_residue_ul).ceil_div(q),
  )
  if multiple <= limits.tube_capacity_ul / q { multiple * p } else { none }
}

// The search for a pair is cut off here.
const max_pairs = 100_000

// One tube needs at least p of the product to make p/q, however little of it is wanted. Two can
// often do with far less. Returns the strength of the first, if a pair is found that's cheaper.
//
// Every pair dilutes by (p1 * x)/(q1 * y) and then by (p2 * y)/(q2 * x), for some whole x and y,
// where p is p1 * p2 and q is q1 * q2. The first tube draws at least p1 * x, so x goes up from 1.
pub fn first_of_two(target: Strength, volume_ul: Int, limits: Limits) -> Strength? {
  (p, q, capacity) = (target.numerator, target.denominator, limits.tube_capacity_ul)
  filled_ul = volume_ul + limits.tube_residue_ul
  if p == q or q > capacity * capacity or filled_ul > capacity { return none }

  // No way takes less than the last tube holds, and it isn't worth searching to save a tenth.
  least_ul = max(limits.min_draw_ul, (filled_ul * p).ceil_div(q))
  good_enough_ul = least_ul + least_ul / 10
  var best_ul = draw_for(volume_ul, p, q, limits) else capacity
  if best_ul <= good_enough_ul { return none }

  (tops, bottoms) = (try divisors(p, capacity), try divisors(q, capacity))
  var best: Strength? = none, tried = 0
  for x in 1..capacity {
    if x >= best_ul or best_ul <= good_enough_ul { break }
    for q1 in bottoms {
      last_q = q / q1 * x
      if last_q > capacity or last_q * p >= best_ul * q { continue }
      for p1 in tops {
        if p1 * x >= best_ul { break }
        for y in p1 * x / q1 + 1..=min(capacity / q1, (last_q - 1) / (p / p1)) {
          tried += 1
          passed_ul = draw_for(volume_ul, p / p1 * y, last_q, limits) else continue
          if draw_for(passed_ul, p1 * x, q1 * y, limits) is some(drawn_ul) and drawn_ul < best_ul {
            best_ul = drawn_ul
            best = Strength(p1 * x, q1 * y)
          }
        }

        tried += 1
        if tried > max_pairs { return best }
      }
    }

    tried += bottoms.size
    if tried > max_pairs { break }
  }

  best
}

// ## A series of tubes

// The search for a series is cut off here. Series of a few tubes need far fewer tries.
const max_tries = 64
const branches = 3

data Search { limits: Limits, needs_roomy_tubes: Bool, tries: Size = max_tries }

// Returns the strengths of the tubes between a source and `factor` of it, weakest first, as
// fractions of the source. It's empty if one tube will do, and none if no series was found.
pub fn rungs(factor: Strength, limits: Limits) -> List<Strength>? {
  for needs_roomy_tubes in [true, false] {
    var search = Search { limits, needs_roomy_tubes }
    if search.climb(factor) is some(found) { return found }
  }

  none
}

fn Search.allows(self, factor: Strength) -> Bool {
  least_multiple(factor, @limits) is not none
    and (not @needs_roomy_tubes or is_roomy(factor, @limits))
}

// allow(may-not-terminate): each call uses up one of the tries, which also bounds the depth.
fn Search.climb(edit self, factor: Strength) -> List<Strength>? {
  if @allows(factor) { return [] }
  if @tries == 0 { return none }
  @tries -= 1

  next = @next_rungs(factor)
  for rung in next.first_items(branches) {
    if @climb(rung) is some(above) { return [rung] + above }
  }

  none
}

// Returns strengths from which one more tube reaches `factor`, with the simplest first. That tube
// takes a divisor out of the denominator, and as much of the numerator as it can.
fn Search.next_rungs(self, factor: Strength) -> List<Strength> {
  capacity = @limits.tube_capacity_ul
  tops = divisors(factor.numerator, capacity) else return []
  bottoms = divisors(factor.denominator, capacity) else return []

  var found = bottoms.filter_map(bottom => {
    // Each part of the dilution has to be at least this, to be measured in the fullest tube.
    least_part = @limits.min_draw_ul.ceil_div(capacity / bottom)
    divisor = try tops.get(tops.partition_point(top => top <= bottom - least_part) - 1)
    top = least_part.round_up(divisor)
    if top >= bottom { return none }

    last_tube = Strength(top, bottom)
    if @allows(last_tube) { factor.over(last_tube) } else { none }
  })

  found.sort_by(rung => (not @allows(rung), i128(rung.numerator) * rung.denominator))

  found.dedup()
  found
}

// Trial division stops here, and takes what's left for a prime. That keeps it fast, and only misses
// a number that has two prime factors above this.
const max_trial_divisor = 20_000

// Returns the divisors of `number` up to `most`, in order. Returns none if it has a prime factor
// above that, since no series of tubes can then produce it.
fn divisors(number: Int, most: Int) -> List<Int>? {
  var found: List<Int> = [1], rest = number, trial = 2
  while rest > 1 {
    prime = if trial > max_trial_divisor or trial * trial > rest { rest } else { trial }
    if prime > most { return none }

    if rest % prime == 0 {
      var multiples = copy found
      while rest % prime == 0 {
        rest /= prime
        multiples = multiples.map(divisor => divisor * prime).filter(divisor => divisor <= most)
        found.extend(multiples)
      }
    }

    trial += 1
  }

  found.sorted()
}
