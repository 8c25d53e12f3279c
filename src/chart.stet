// The strengths that a plan may pass through, and which of them can be made from which.
import ./bench { Test }
import ./ladder { Recipe }
import ./measures { Limits }
import ./pair
import ./strength { Strength, neat }

// A way to make a stage's liquid in one tube, from a stronger stage's.
pub data Source { stage: Size, recipe: Recipe }

pub data Stage {
  strength: Strength,
  sources: List<Source> = [],  // The nearest in strength comes first.
  // The position in `sources` of the cheapest way back to the bottle, if there's any.
  to_neat: Size? = none,
}

// The weakest stage comes first, and the last is the neat product.
pub data Chart { stages: List<Stage>, positions: Map<Strength, Size> }

pub fn Chart.neat_stage(self) -> Size { @stages.size - 1 }

// These bound the search among very many strengths.
const max_sources = 20
const max_stocks_to_climb_to = 3

// `stocked` has the strengths of the dilutions that are already made.
pub fn Chart.new(wanted: [Test], stocked: [Strength], limits: Limits) -> Chart {
  strengths = in_order(useful_strengths(wanted, in_order(stocked), limits))
  var chart = Chart {
    stages: strengths.map(strength => Stage { strength }),
    positions: Map.of_pairs(List.filled_by(strengths.size, at => (strengths[at], Size(at)))),
  }

  for stage in reverse 0..chart.neat_stage() { chart.connect(stage, limits) }

  chart
}

fn in_order(strengths: [Strength]) -> List<Strength> {
  var sorted = Set.of(strengths).keys()
  sorted.sort_with((a, b) => a.is_weaker_than(b))
  sorted
}

// For each test: the first of its cheapest pair of tubes, its own strength, the stock that's
// stronger, the tubes that lead to it from the bottle and from the nearest stock, and the powers of
// ten, which many tests can share.
fn useful_strengths(wanted: [Test], stocked: [Strength], limits: Limits) -> List<Strength> {
  var found: List<Strength> = [neat]
  for test in wanted {
    volume_ul = max(test.volume_ul, limits.min_draw_ul)
    if pair.first_of_two(test.strength, volume_ul, limits) is some(first) { found.push(first) }
  }

  for target in Set.of(wanted.map(test => test.strength)) {
    stronger = stocked[stocked.partition_point(stock => not target.is_weaker_than(stock))..]
    found.push(target)
    found.extend(stronger)
    found.extend(between(target, neat, limits))
    for stock in stronger.first_items(max_stocks_to_climb_to) {
      found.extend(between(target, stock, limits))
    }

    for power in 1..18 {
      decade = Strength(1, 10.pow(power))
      if target.is_weaker_than(decade) { found.push(decade) }
    }
  }

  found
}

fn between(target: Strength, source: Strength, limits: Limits) -> List<Strength> {
  factor = target.over(source) else return []
  rungs = ladder.rungs(factor, limits) else return []
  rungs.filter_map(rung => source.times(rung))
}

// The stronger stages have to be connected already.
fn Chart.connect(edit self, stage: Size, limits: Limits) {
  var sources = List<Source>()
  for stronger in stage + 1..@stages.size {
    factor = @stages[stage].strength.over(@stages[stronger].strength) else continue
    recipe = ladder.recipe_for(factor, limits) else continue
    sources.push(Source { stage: stronger, recipe })
  }

  cheapest = sources
    .filter(source => source.stage == @neat_stage() or @stages[source.stage].to_neat is not none)
    .min_by(source => @cost_of_a_draw(source, limits))
  from_bottle = sources.first_where(source => source.stage == @neat_stage())
  sources.truncate(max_sources)
  if cheapest is some(source) {
    sources.push_unique(source)
    @stages[stage].to_neat = sources.find(source)
  }

  if from_bottle is some(source) { sources.push_unique(source) }
  @stages[stage].sources = sources
}

// What it takes to get the smallest draw this way, if nothing is shared: the neat product, then the
// number of tubes, and then their volume. A way that can't give every volume counts as the dearest.
fn Chart.cost_of_a_draw(self, first: Source, limits: Limits) -> (Bool, Int, Int, Int) {
  var is_cramped = false
  var source = first, drawn: Int = limits.min_draw_ul, tubes = 0, volume = 0
  loop {
    multiple = source.recipe.multiple_for(drawn, limits)
    drawn = multiple * source.recipe.p
    if not source.recipe.is_roomy(limits) { is_cramped = true }
    tubes += 1
    volume += multiple * source.recipe.q
    stage = @stages[source.stage]
    source = stage.sources[stage.to_neat else return (is_cramped, drawn, tubes, volume)]
  }
}
