import ./testing/fixtures { usual_limits }

// Returns the strengths on the cheapest way from `target` back to the bottle.
fn Chart.way_to_neat(self, target: Strength) -> Text {
  var stage = @stages[@positions[target]], way = "{target}"
  while stage.to_neat is some(at) {
    stage = @stages[stage.sources[at].stage]
    way.add(" < {stage.strength}")
  }

  way
}

fn chart_for(target: Strength, stocked: [Strength] = []) -> Chart {
  Chart([Test { volume_ul: 1, strength: target }], stocked, usual_limits)
}

fn way_to_neat(target: Strength) -> Text { chart_for(target).way_to_neat(target) }

test "the way back to the bottle spares the product first, and then tubes" {
  expect way_to_neat(neat) == "1"
  expect way_to_neat(Strength(1, 500)) == "1/500 < 1"
  expect way_to_neat(Strength(1, 2_000)) == "1/2000 < 1/100 < 1"
  expect way_to_neat(Strength(123, 10_000)) == "123/10000 < 1/32 < 1"
  expect way_to_neat(Strength(1, 10_007)) == "1/10007"
}

test "stronger stock is a source, and weaker stock is left out" {
  (target, stronger, weaker) = (Strength(1, 14), Strength(1, 7), Strength(1, 15))
  chart = chart_for(target, [weaker, stronger, stronger])
  expect chart.stages.map(stage => stage.strength) == [target, Strength(1, 10), stronger, neat]
  expect chart.stages[0].sources[1]
    == Source { stage: 2, recipe: Recipe { p: 1, q: 2, least_multiple: 10, most_multiple: 5_000 } }
}
