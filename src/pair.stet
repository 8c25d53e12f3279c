// Finds the cheapest pair of tubes that makes a strength from the bottle. One tube needs at least p
// of the product to make p/q, however little of it is wanted. Two can often do with far less.
//
// Every pair dilutes by (p1 * x)/(q1 * y) and then by (p2 * y)/(q2 * x), for some whole x and y,
// where p is p1 * p2 and q is q1 * q2. The first tube draws at least p1 * x, so x goes up from 1.
import ./ladder { Recipe, divisors }
import ./measures { Limits }
import ./strength { Strength, Term }

// The search is cut off here, counted in the values of q1, p1 and y that it has tried.
const max_tries = 100_000

data Search {
  p: Term,
  q: Term,
  volume_ul: Int,
  limits: Limits,
  q1_count: Int,
  best_ul: Int,  // The least product that any way has taken so far.
  best: Strength? = none,
  tried: Int = 0,  // The values of p1 and y.
}

// Returns the strength of the first tube, if a pair is found that's cheaper than one tube.
pub fn first_of_two(target: Strength, volume_ul: Int, limits: Limits) -> Strength? {
  (p, q, capacity) = (target.numerator, target.denominator, limits.tube_capacity_ul)
  filled_ul = volume_ul + limits.tube_residue_ul
  if p == q or q > capacity * capacity or filled_ul > capacity { return none }

  // No way takes less than the last tube holds, and it isn't worth searching to save a tenth.
  least_ul = max(limits.min_draw_ul, (filled_ul * p).ceil_div(q))
  good_enough_ul = least_ul + least_ul / 10
  best_ul = Recipe(p, q, limits).draw_for(volume_ul, limits) else capacity
  if best_ul <= good_enough_ul { return none }

  (tops, bottoms) = (try divisors(p, capacity), try divisors(q, capacity))
  var search = Search { p, q, volume_ul, limits, q1_count: bottoms.size, best_ul }
  for x in 1..capacity {
    if x >= search.best_ul or search.best_ul <= good_enough_ul or search.is_cut_off(x) { break }
    search.try_each_split(x, tops, bottoms)
  }

  search.best
}

// Each earlier x has tried every q1.
fn Search.is_cut_off(self, x: Int) -> Bool { @tried + (x - 1) * @q1_count > max_tries }

// Tries each divisor of p for p1, and each of q for q1, if they could beat the best.
fn Search.try_each_split(edit self, x: Int, tops: [Int], bottoms: [Int]) {
  for q1 in bottoms {
    second_q = @q / q1 * x
    if second_q > @limits.tube_capacity_ul or second_q * @p >= @best_ul * @q { continue }

    for p1 in tops {
      if p1 * x >= @best_ul or @is_cut_off(x) { break }
      @try_each_y(p1 * x, q1, @p / p1, second_q)
    }
  }
}

// The first tube dilutes by first_p/(q1 * y), and the second by (p2 * y)/second_q.
fn Search.try_each_y(edit self, first_p: Int, q1: Int, p2: Int, second_q: Int) {
  // Both tubes have to dilute, and the first mustn't overflow.
  (least_y, most_y) = (first_p / q1 + 1, min(@limits.tube_capacity_ul / q1, (second_q - 1) / p2))
  @tried += 1 + max(most_y - least_y + 1, 0)
  for y in least_y..=most_y {
    passed_ul = Recipe(p2 * y, second_q, @limits).draw_for(@volume_ul, @limits) else continue
    drawn_ul = Recipe(first_p, q1 * y, @limits).draw_for(passed_ul, @limits) else continue
    if drawn_ul < @best_ul {
      @best_ul = drawn_ul
      @best = Strength(first_p, q1 * y)
    }
  }
}
