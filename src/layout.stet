// Works out the tubes and volumes of a plan, once each strength's source has been chosen.
//
// It goes from the weakest strength to the strongest. All that's needed at one strength is taken
// from tubes that already exist, and the rest from as few new ones as will hold it. Filling those
// is then a need at a stronger stage, and so on, until only needs for the neat product are left.
import ./bench { Bench, spare_in }
import ./chart { Chart, Source }
import ./steps { Dilution, Draw, Run, Step }
import ./strength { Strength }

// A batch is a tube that the plan makes. It goes by its position in `Layout.batches`.
pub data Batch { stage: Size, strength: Strength, diluent_ul: Int }

pub type Giver = tube(Int) | batch(Size)
pub type Taker = test(Int) | batch(Size)

// No need is ever less than a pipette can measure.
pub data Need { taker: Taker, volume_ul: Int }
pub data Pour { giver: Giver, need: Need }

// What may be drawn from a tube that already exists.
pub data Supply { tube: Int, free_ul: Int }

// What stays the same while layouts are tried, for any of a sample's pending tests.
pub type Job {
  pub readonly bench: Bench,
  pub readonly chart: Chart,
  pub readonly supplies: List<List<Supply>>,  // The dilutions in stock at each stage.
  neat_supplies: List<Supply>,  // These are kept apart, so that they can't sway the search.
  room: Int,  // How many tubes may still be made.
}
  // No tube that has something to spare is overlooked.
  claim @supplies.size == @chart.stages.size
  claim every tube in @bench.tubes {
    if spare_in(tube, @bench) >= @bench.limits.min_draw_ul
        and @chart.positions.get(tube.strength) is some(stage) {
      stage < @supplies.size
        and can_give(
          if stage == @supplies.size - 1 { @neat_supplies } else { @supplies[stage] },
          spare_in(tube, @bench),
        )
    }
  }

// ## Terms for the claims

pub spec fn needed_for(tests: [Int], bench: Bench) -> Int {
  tests.sum(test => max(bench.tests.get(test - 1)?.volume_ul else 0, bench.limits.min_draw_ul))
}

// For each of the tests, some tube of its strength can spare as much as all of them need.
pub spec fn is_in_stock(tests: [Int], bench: Bench) -> Bool {
  every test in tests {
    1 <= test <= bench.tests.size and any tube in bench.tubes {
      tube.strength == bench.tests[test - 1].strength
        and spare_in(tube, bench) >= needed_for(tests, bench)
    }
  }
}

spec fn can_give(supplies: [Supply], volume_ul: Int) -> Bool {
  any supply in supplies { supply.free_ul >= volume_ul }
}

spec fn total_of(needs: [Need]) -> Int { needs.sum(need => need.volume_ul) }

spec fn can_be_measured(needs: [Need], min_draw: Int) -> Bool {
  every need in needs { need.volume_ul >= min_draw }
}

spec fn are_met_by(needs: [Need], supplies: [Supply], min_draw: Int) -> Bool {
  needs.is_empty() or (can_be_measured(needs, min_draw) and can_give(supplies, total_of(needs)))
}

// All that the layout lacks is neat product, which one tube can give.
pub spec fn Job.can_finish(self, layout: Layout) -> Bool {
  layout.unmakeable_ul == 0
    and are_met_by(layout.lacking, @neat_supplies, @bench.limits.min_draw_ul)
}

// ## Layouts

pub fn Job.new(take bench: Bench) -> Job {
  claim result.bench == old bench

  free = bench.free()
  var stocked = List<Strength>()
  for at, tube in bench.tubes {
    if free[at] >= bench.limits.min_draw_ul { stocked.push(tube.strength) }
  }

  wanted = bench.tests.filter(test => test.status == :pending)
  chart = Chart(wanted, stocked, bench.limits)
  var supplies = List.filled(chart.stages.size, List<Supply>())
  for at, tube in bench.tubes {
    if free[at] >= bench.limits.min_draw_ul and chart.positions.get(tube.strength) is some(stage) {
      shelve(
        edit supplies[stage],
        Supply { tube: at + 1, free_ul: free[at] },
        tube.strength.is_neat(),
      )
    }
  }

  neat_supplies = replace(edit supplies[chart.neat_stage()], [])
  Job { room: bench.room_for_tubes(), bench, chart, supplies, neat_supplies }
}

// Undiluted product goes oldest first. Dilutions go emptiest first, so that it doesn't matter in
// which order a plan's tubes were made.
fn shelve(edit supplies: List<Supply>, new: Supply, is_neat: Bool) {
  claim every volume_ul: Int {
    if can_give(old supplies, volume_ul) or volume_ul <= new.free_ul {
      can_give(supplies, volume_ul)
    }
  }

  supplies.push(new)
  if not is_neat { supplies.sort_by(supply => supply.free_ul) }
}

pub fn Job.stage_of(self, test: Int) -> Size { @chart.positions[@bench.tests[test - 1].strength] }

pub type Sourcing =
  | one_source   // Each strength is made from its chosen source alone.
  | stock_first  // That source only makes what the stronger stocks can't.

// What the search decides. `choices` has a position in each stage's sources.
pub data Design { choices: List<Size>, sourcing: Sourcing = :one_source }

pub data Layout {
  batches: List<Batch> = [],
  pours: List<Pour> = [],
  neat_ul: Int = 0,          // All that's needed of the neat product, whether or not it's there.
  lacking: List<Need> = [],  // The needs for it that haven't been met.
  unmakeable_ul: Int = 0,    // What's needed of dilutions that can't be made this way.
  to_make: List<Size> = [],  // The stages whose stock isn't enough, so that their source matters.
}

spec fn Job.stock_at(self, stage: Int) -> [Supply] {
  if 0 <= stage < @supplies.size - 1 { @supplies[stage] } else { @neat_supplies }
}

spec fn Job.can_serve(self, waiting: [List<Need>]) -> Bool {
  every stage in 0..waiting.size {
    are_met_by(waiting[stage], @stock_at(stage), @bench.limits.min_draw_ul)
  }
}

// Returns what the tests need at each stage.
fn Job.needs_of(self, tests: [Int]) -> List<List<Need>> {
  claim result.size == @supplies.size
  claim if is_in_stock(tests, @bench) { @can_serve(result) }

  min_draw = @bench.limits.min_draw_ul
  var waiting = List.filled(@chart.stages.size, List<Need>())
  for at, test in tests {
    invariant every stage in 0..waiting.size {
      can_be_measured(waiting[stage], min_draw)
        and total_of(waiting[stage]) <= needed_for(tests[..at], @bench)
    }

    invariant if is_in_stock(tests, @bench) {
      every stage in 0..waiting.size {
        waiting[stage].is_empty() or can_give(@stock_at(stage), needed_for(tests, @bench))
      }
    }

    volume_ul = max(@bench.tests[test - 1].volume_ul, min_draw)
    waiting[@stage_of(test)].push(Need { taker: :test(test), volume_ul })
  }

  waiting
}

// The tests have to be pending.
pub fn Job.lay_out(self, tests: [Int], design: Design) -> Layout {
  claim if is_in_stock(tests, @bench) { @can_finish(result) }

  min_draw = @bench.limits.min_draw_ul
  var layout = Layout {}, waiting = @needs_of(tests)
  for stage in 0..@chart.neat_stage() {
    invariant if is_in_stock(tests, @bench) { layout.unmakeable_ul == 0 and @can_serve(waiting) }

    if waiting[stage].is_empty() { continue }
    var needs = largest_first(replace(edit waiting[stage], []))
    layout.serve_from_stock(edit needs, @supplies[stage], min_draw)
    if needs.is_empty() { continue }

    layout.to_make.push(stage)
    sources = @chart.stages[stage].sources
    if design.sourcing == :stock_first {
      for source in sources {
        edit drawn = waiting[source.stage]
        spare_ul = @supplies[source.stage].sum(supply => supply.free_ul) - volume_of(drawn)
        @add_batches(edit layout, edit needs, stage, source, edit drawn, spare_ul)
      }
    }

    if sources.get(design.choices[stage]) is some(source) {
      @add_batches(edit layout, edit needs, stage, source, edit waiting[source.stage])
    }

    layout.unmakeable_ul += volume_of(needs)
  }

  layout.lacking = largest_first(replace(edit waiting[@chart.neat_stage()], []))
  layout.neat_ul = volume_of(layout.lacking)
  layout
}

// Finishes a layout, by meeting what it can of the needs for neat product.
pub fn Job.draw_neat(self, take layout: Layout) -> Layout {
  claim if @can_finish(old layout) { result.is_complete() }

  var finished = layout
  var needs = replace(edit finished.lacking, [])
  finished.serve_from_stock(edit needs, @neat_supplies, @bench.limits.min_draw_ul)
  finished.lacking = needs
  finished
}

fn largest_first(take needs: List<Need>) -> List<Need> {
  claim total_of(result) == total_of(old needs) and is_permutation(result, old needs)

  var sorted = needs
  sorted.sort_by(need => -need.volume_ul)
  sorted
}

fn volume_of(needs: [Need]) -> Int { needs.sum(need => need.volume_ul) }

// Adds full tubes, and then the smallest that meets the needs, and adds what each draws to `drawn`.
// It stops early if the quota runs out, or the source's `spare_ul` if that's given, or if no such
// tube can give a part of a need that leaves enough to measure.
fn Job.add_batches(
  self,
  edit layout: Layout,
  edit needs: List<Need>,
  stage: Size,
  source: Source,
  edit drawn: List<Need>,
  spare_ul: Int? = none,
) {
  (limits, recipe) = (@bench.limits, source.recipe)
  var taken_ul = 0
  while not needs.is_empty() and layout.batches.size < @room {
    var fullest = recipe.most_multiple
    if spare_ul is some(limit_ul) {
      left_ul = limit_ul - taken_ul
      if left_ul < recipe.least_multiple * recipe.p { return }
      fullest = min(fullest, left_ul / recipe.p)
    }

    most_ul = recipe.gives_ul(fullest, limits)
    batch = layout.batches.size
    given_ul = layout.serve(edit needs, :batch(batch), most_ul, limits.min_draw_ul)
    if given_ul == 0 { return }

    multiple = recipe.multiple_for(given_ul, limits)
    diluent_ul = multiple * (recipe.q - recipe.p)
    layout.batches.push(Batch { stage, strength: @chart.stages[stage].strength, diluent_ul })
    drawn.push(Need { taker: :batch(batch), volume_ul: multiple * recipe.p })
    taken_ul += multiple * recipe.p
  }
}

// Empties the tubes in turn. Splitting a need between two can strand a few microliters, so if that
// leaves any unmet, it also tries keeping them whole. The largest need has to come first.
fn Layout.serve_from_stock(edit self, edit needs: List<Need>, supplies: [Supply], min_draw: Int) {
  require min_draw >= 1
  claim @unmakeable_ul == old @unmakeable_ul
  claim if are_met_by(old needs, supplies, min_draw) { needs.is_empty() }

  if supplies.is_empty() { return }

  (all_needs, poured) = (copy needs, @pours.size)
  for at, supply in supplies {
    invariant if are_met_by(old needs, supplies, min_draw) {
      are_met_by(needs, supplies[at..], min_draw)
    }

    _ = @serve(edit needs, :tube(supply.tube), supply.free_ul, min_draw)
  }

  if needs.is_empty() { return }

  (pours, unmet) = unsplit(all_needs, supplies)
  if volume_of(unmet) < volume_of(needs) {
    @pours.truncate(poured)
    @pours.extend(pours)
    needs = unmet
  }
}

// Meets each need from the first tube that can give all of it, and also returns those that none
// can. With the largest need first, all are met if each could have a tube of its own.
fn unsplit(needs: [Need], supplies: [Supply]) -> (List<Pour>, List<Need>) {
  var left = copy supplies, pours = List<Pour>(), unmet = List<Need>()
  for need in needs {
    if edit left.first_where(supply => supply.free_ul >= need.volume_ul) is some(supply) {
      supply.free_ul -= need.volume_ul
      pours.push(Pour { giver: :tube(supply.tube), need })
    } else {
      unmet.push(need)
    }
  }

  (pours, unmet)
}

// Meets what it can of the needs from one tube, and returns how much that takes. A need is only
// split if both parts can be measured.
fn Layout.serve(
  edit self,
  edit needs: List<Need>,
  giver: Giver,
  free_ul: Int,
  min_draw: Int,
) -> Int {
  require min_draw >= 1
  claim @unmakeable_ul == old @unmakeable_ul
  claim if can_be_measured(old needs, min_draw) {
    can_be_measured(needs, min_draw)
      and total_of(needs) <= total_of(old needs)
      and needs.size <= old needs.size
      and if total_of(old needs) <= free_ul { needs.is_empty() }
  }

  var left = free_ul
  for at, edit need in needs {
    invariant if can_be_measured(old needs, min_draw) {
      total_of(needs) <= total_of(old needs)
        and every each in needs { each.volume_ul == 0 or each.volume_ul >= min_draw }
    }

    invariant if can_be_measured(old needs, min_draw) and total_of(old needs) <= free_ul {
      left >= total_of((old needs)[at..]) and every each in needs[..at] { each.volume_ul == 0 }
    }

    if left < min_draw { break }
    part = if need.volume_ul <= left {
      need.volume_ul
    } else {
      min(left, need.volume_ul - min_draw)
    }

    if part < min_draw { continue }

    @pours.push(Pour { giver, need: Need { taker: need.taker, volume_ul: part } })
    need.volume_ul -= part
    left -= part
  }

  needs.retain(need => need.volume_ul > 0)
  free_ul - left
}

pub fn Layout.lacking_ul(self) -> Int { volume_of(@lacking) }

pub fn Layout.is_complete(self) -> Bool { @lacking.is_empty() and @unmakeable_ul == 0 }

// Returns the dilutions, strongest first, and then the runs.
pub fn Layout.steps(self, tests: [Int], first_new_tube: Int) -> List<Step> {
  require @is_complete()

  order =
    List.filled_by(@batches.size, batch => Size(batch)).sorted_by(batch => -@batches[batch].stage)
  var numbers = List.filled(order.size, 0)
  for at, batch in order { numbers[batch] = first_new_tube + at }

  var steps = List<Step>()
  for batch in order {
    Batch { strength, diluent_ul, .. } = @batches[batch]
    draws = @draws_for(:batch(batch), numbers)
    steps.push(:dilution(Dilution { draws, diluent_ul, new_tube: numbers[batch], strength }))
  }

  for test in tests {
    steps.push(:run(Run { draws: @draws_for(:test(test), numbers), test }))
  }

  steps
}

fn Layout.draws_for(self, taker: Taker, batch_numbers: [Int]) -> List<Draw> {
  @pours.filter(pour => pour.need.taker == taker).map(pour => {
    tube = match pour.giver {
      :tube(number) => number
      :batch(batch) => batch_numbers[batch]
    }

    Draw { tube, volume_ul: pour.need.volume_ul }
  })
}
