// Which dilutions the lab can make exactly, in one tube or in a series of them.
import ./measures { Limits }
import ./strength { Strength, Term }

// ## One tube

// To dilute by p/q in whole microliters, a tube gets k * p of the source and k * (q - p) of
// diluent, for some whole k. That's called the multiple.
pub data Recipe {
  p: Term,
  q: Term,
  least_multiple: Int,  // Below this, a pipette can't measure both parts.
  most_multiple: Int,   // Above this, the tube overflows.
}

pub fn Recipe.new(p: Term, q: Term, limits: Limits) -> Recipe {
  Recipe {
    p,
    q,
    least_multiple: limits.min_draw_ul.ceil_div(min(p, q - p)),
    most_multiple: limits.tube_capacity_ul / q,
  }
}

// Returns none if one tube can't make this dilution and give a draw of it.
pub fn recipe_for(factor: Strength, limits: Limits) -> Recipe? {
  if factor.is_neat() or factor.denominator > limits.tube_capacity_ul { return none }

  recipe = Recipe(factor.numerator, factor.denominator, limits)
  if recipe.least_multiple > recipe.most_multiple { return none }
  if recipe.gives_ul(recipe.most_multiple, limits) >= limits.min_draw_ul { recipe } else { none }
}

// What can be drawn from a tube that's made with this multiple.
pub fn Recipe.gives_ul(self, multiple: Int, limits: Limits) -> Int {
  multiple * @q - limits.tube_residue_ul
}

// Returns the smallest multiple that can be measured, and can give `volume_ul`.
pub fn Recipe.multiple_for(self, volume_ul: Int, limits: Limits) -> Int {
  max(@least_multiple, (volume_ul + limits.tube_residue_ul).ceil_div(@q))
}

// Returns how much of the source one tube takes to give `volume_ul`, or none if it would overflow.
pub fn Recipe.draw_for(self, volume_ul: Int, limits: Limits) -> Int? {
  multiple = @multiple_for(volume_ul, limits)
  if multiple <= @most_multiple { multiple * @p } else { none }
}

// Whether a full tube can give two draws, so that any volume can be split among such tubes.
pub fn Recipe.is_roomy(self, limits: Limits) -> Bool {
  @gives_ul(@most_multiple, limits) >= 2 * limits.min_draw_ul
}

// ## A series of tubes

// The search for a series is cut off here. Series of a few tubes need far fewer tries.
const max_tries = 64
const branches = 3

data Search { limits: Limits, needs_roomy_tubes: Bool, tries: Size = max_tries }

// Returns the strengths of the tubes between a source and `factor` of it, weakest first, as
// fractions of the source. It's empty if one tube will do, and none if no series was found.
pub fn rungs(factor: Strength, limits: Limits) -> List<Strength>? {
  for needs_roomy_tubes in [true, false] {
    var search = Search { limits, needs_roomy_tubes }
    if search.climb(factor) is some(found) { return found }
  }

  none
}

fn Search.allows(self, factor: Strength) -> Bool {
  recipe_for(factor, @limits) is some(recipe)
    and (not @needs_roomy_tubes or recipe.is_roomy(@limits))
}

// allow(may-not-terminate): each call uses up one of the tries, which also bounds the depth.
fn Search.climb(edit self, factor: Strength) -> List<Strength>? {
  if @allows(factor) { return [] }
  if @tries == 0 { return none }
  @tries -= 1

  next = @next_rungs(factor)
  for rung in next.first_items(branches) {
    if @climb(rung) is some(above) { return [rung] + above }
  }

  none
}

// Returns strengths from which one more tube reaches `factor`, with the simplest first. That tube
// takes a divisor out of the denominator, and as much of the numerator as it can.
fn Search.next_rungs(self, factor: Strength) -> List<Strength> {
  capacity = @limits.tube_capacity_ul
  tops = divisors(factor.numerator, capacity) else return []
  bottoms = divisors(factor.denominator, capacity) else return []

  var found = bottoms.filter_map(bottom => {
    // Each part of the dilution has to be at least this, to be measured in the fullest tube.
    least_part = @limits.min_draw_ul.ceil_div(capacity / bottom)
    divisor = try tops.get(tops.partition_point(top => top <= bottom - least_part) - 1)
    top = least_part.round_up(divisor)
    if top >= bottom { return none }

    last_tube = Strength(top, bottom)
    if @allows(last_tube) { factor.over(last_tube) } else { none }
  })

  found.sort_by(rung => (not @allows(rung), i128(rung.numerator) * rung.denominator))

  found.dedup()
  found
}

// Trial division stops here, and takes what's left for a prime. That keeps it fast, and only misses
// a number that has two prime factors above this.
const max_trial_divisor = 20_000

// Returns the divisors of `number` up to `most`, in order. Returns none if it has a prime factor
// above that, since no series of tubes can then produce it.
pub fn divisors(number: Int, most: Int) -> List<Int>? {
  var found: List<Int> = [1], rest = number, trial = 2
  while rest > 1 {
    prime = if trial > max_trial_divisor or trial * trial > rest { rest } else { trial }
    if prime > most { return none }

    if rest % prime == 0 {
      var multiples = copy found
      while rest % prime == 0 {
        rest /= prime
        multiples = multiples.map(divisor => divisor * prime).filter(divisor => divisor <= most)
        found.extend(multiples)
      }
    }

    trial += 1
  }

  found.sorted()
}
