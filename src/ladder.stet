// Which dilutions the lab can make exactly, in one tube or in a series of them.
//
// To dilute by p/q in whole microliters, a tube gets k * p of the source and k * (q - p) of
// diluent, for some whole k. That's called the multiple.
import ./measures { Limits }
import ./strength { Strength }

// Returns the smallest multiple at which both parts can be measured, or none if one tube can't make
// this dilution. The tube has to be able to give two draws, so that any volume can be split among
// such tubes.
pub fn least_multiple(factor: Strength, limits: Limits) -> Int? {
  (p, q) = (factor.numerator, factor.denominator)
  if p == q or most_from_a_tube(factor, limits) < 2 * limits.min_draw_ul { return none }

  least = limits.min_draw_ul.ceil_div(min(p, q - p))
  if least <= limits.tube_capacity_ul / q { least } else { none }
}

// What can be drawn from a tube that's filled with as much of this dilution as fits.
pub fn most_from_a_tube(factor: Strength, limits: Limits) -> Int {
  limits.tube_capacity_ul / factor.denominator * factor.denominator - limits.tube_residue_ul
}

// The search for a series is cut off here. Series of a few tubes need far fewer tries.
const max_tries = 64
const branches = 3

// Returns the strengths of the tubes between a source and `factor` of it, weakest first, as
// fractions of the source. It's empty if one tube will do, and none if no series was found.
pub fn rungs(factor: Strength, limits: Limits) -> List<Strength>? {
  var tries: Size = max_tries
  climb(factor, limits, edit tries)
}

// allow(may-not-terminate): each call uses up one of the tries, which also bounds the depth.
fn climb(factor: Strength, limits: Limits, edit tries: Size) -> List<Strength>? {
  if least_multiple(factor, limits) is not none { return [] }
  if tries == 0 { return none }
  tries -= 1

  for rung in next_rungs(factor, limits).first_items(branches) {
    if climb(rung, limits, edit tries) is some(above) { return [rung] + above }
  }

  none
}

// Returns strengths from which one more tube reaches `factor`, with the simplest first. That tube
// takes a divisor out of the denominator, and as much of the numerator as it can.
fn next_rungs(factor: Strength, limits: Limits) -> List<Strength> {
  capacity = limits.tube_capacity_ul
  tops = divisors(factor.numerator, capacity) else return []
  bottoms = divisors(factor.denominator, capacity) else return []

  var found = bottoms.filter_map(bottom => {
    // Each part of the dilution has to be at least this, to be measured in the fullest tube.
    least_part = limits.min_draw_ul.ceil_div(capacity / bottom)
    divisor = try tops.get(tops.partition_point(top => top <= bottom - least_part) - 1)
    top = least_part.round_up(divisor)
    if top >= bottom { return none }

    last_tube = Strength(top, bottom)
    _ = try least_multiple(last_tube, limits)
    factor.over(last_tube)
  })

  found.sort_by(rung => {
    (least_multiple(rung, limits) is none, i128(rung.numerator) * rung.denominator)
  })

  found.dedup()
  found
}

// Trial division stops here, and takes what's left for a prime. That keeps it fast, and only misses
// a number that has two prime factors above this.
const max_trial_divisor = 20_000

// Returns the divisors of `number` up to `most`, in order. Returns none if it has a prime factor
// above that, since no series of tubes can then produce it.
fn divisors(number: Int, most: Int) -> List<Int>? {
  var found: List<Int> = [1], rest = number, trial = 2
  while rest > 1 {
    prime = if trial > max_trial_divisor or trial * trial > rest { rest } else { trial }
    if prime > most { return none }

    if rest % prime == 0 {
      var multiples = copy found
      while rest % prime == 0 {
        rest /= prime
        multiples = multiples.map(divisor => divisor * prime).filter(divisor => divisor <= most)
        found.extend(multiples)
      }
    }

    trial += 1
  }

  found.sorted()
}
