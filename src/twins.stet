// A plan may make several tubes in just the same way, and put them to different uses. Which of them
// an analyst meant to make only shows when it's drawn on, and the uses then have to change places.
import ./bench { Bench }
import ./steps { Draw, Step }
import ./strength { Strength }

// If `recorded` is one of the plan's steps but for which tubes it draws on, returns the plan with
// that step in its place. Other draws move to make up for it, so that the same volumes are left.
// The strongest dilutions come first, so the caller has to number the new tubes again.
pub fn swapped_for(recorded: Step, planned: [Step], before: Bench) -> List<Step>? {
  ending = try before.after(planned)
  source = source_of(recorded, ending)
  at = try planned.find_where(step => {
    source_of(step, ending) == source and figures(step) == figures(recorded)
  })

  // It's nearly always enough to move the draws on the tubes that were mixed up. Failing that, this
  // brings in the tubes of one more step, and at last all that have the strength.
  mixed_up: List<Step> = [planned[at], recorded]
  alike = planned.filter(step => source_of(step, ending) == source)
  groups = [mixed_up] + alike.map(step => mixed_up + [step]) + [mixed_up + alike]
  var work = 0
  for tubes in Set.of(groups.map(group => drawn_on(group))) {
    var steps = shared_out(tubes, planned, at, recorded, ending, edit work) else continue
    steps.sort_with((a, b) => {
      a is not :run(_)
        and (b is :run(_) or source_of(b, ending).is_weaker_than(source_of(a, ending)))
    })

    return steps
  }

  none
}

fn drawn_on(steps: [Step]) -> List<Int> {
  Set.of(steps.flat_map(step => step.draws().map(draw => draw.tube))).keys().sorted()
}

fn source_of(step: Step, bench: Bench) -> Strength {
  bench.tubes[step.draws()[0].tube - 1].strength
}

fn figures(step: Step) -> (List<Int>, Int, Int?) {
  (step.draws().map(draw => Int(draw.volume_ul)).sorted(), step.diluent_ul(), step.test())
}

// Gives step `at` the recorded draws, and finds a place among `tubes` for each other draw on them.
fn shared_out(
  tubes: [Int],
  planned: [Step],
  at: Size,
  recorded: Step,
  ending: Bench,
  edit work: Int,
) -> List<Step>? {
  var parts = List<Int>()
  for other, step in planned {
    if other == at { continue }
    for draw in step.draws() {
      if tubes.has(draw.tube) { parts.push(draw.volume_ul) }
    }
  }

  // What's left in a tube is a part too. It's padded, so that no tube has room for two of those.
  left = tubes.map(tube => Int(ending.tubes[tube - 1].volume_ul))
  padding = parts.sum() + left.sum() + 1
  parts.extend(left.map(left_ul => left_ul + padding))
  rooms = List.filled_by(tubes.size, i => {
    left[i]
      + padding
      + planned.sum(step => step.drawn_from(tubes[i]))
      - recorded.drawn_from(tubes[i])
  })

  places = try pack(parts, rooms, edit work)
  var steps = List<Step>(), next = 0
  for other, step in planned {
    var draws = if other == at { copy recorded.draws() } else { copy step.draws() }
    for edit draw in draws {
      if other == at or not tubes.has(draw.tube) { continue }
      draw.tube = tubes[places[next]]
      next += 1
    }

    steps.push(step.with_draws(draws))
  }

  steps
}

// The search for one step is cut off here, counted in the tubes that it looks at.
const max_work = 2_000_000

data Packing {
  parts: List<Int>,
  rooms: List<Int>,
  places: List<Size>,
  dead_ends: Set<List<Int>> = Set(),
}

// Returns a position in `rooms` for each part. The parts add up to just what the rooms do.
fn pack(parts: [Int], rooms: [Int], edit work: Int) -> List<Size>? {
  var packing = Packing { parts, rooms, places: List.filled(parts.size, 0) }
  largest_first = List.filled_by(parts.size, part => Size(part)).sorted_by(part => -parts[part])
  if packing.place(largest_first, edit work) { packing.places } else { none }
}

// allow(may-not-terminate): each call has one part fewer to place.
fn Packing.place(edit self, to_place: [Size], edit work: Int) -> Bool {
  part = to_place.first() else return true
  work += @rooms.size
  if work > max_work { return false }

  state = @rooms.sorted()
  if @dead_ends.has(state) { return false }

  smallest = @parts[to_place[to_place.size - 1]]
  if state.any(room => 0 < room < smallest) { return false }

  for at in 0..@rooms.size {
    if @rooms[at] < @parts[part] or @rooms[..at].has(@rooms[at]) { continue }

    @places[part] = at
    @rooms[at] -= @parts[part]
    if @place(to_place[1..], edit work) { return true }
    @rooms[at] += @parts[part]
  }

  @dead_ends.add(state)
  false
}
