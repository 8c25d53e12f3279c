import ./testing/fixtures { bottle, describe, needs, numbers, tube, usual_bench }

// Lays out every test, with each stage made from the nearest stronger one.
fn serial(bench: Bench) -> Layout {
  job = Job(bench)
  job.draw_neat(job.lay_out(numbers(bench), Design {
    choices: List.filled(job.chart.stages.size, 0),
  }))
}

fn serial_steps(bench: Bench) -> List<Text> {
  serial(bench).steps(numbers(bench), bench.tubes.size + 1).map(step => describe(step))
}

test "tests share a tube, which also feeds the next dilution and leaves its residue" {
  bench = usual_bench(0, [bottle(5_000)], [needs(300, 10), needs(450, 50), needs(200, 10)])
  expect serial_steps(bench) == [
    "65 of #1 + 585 -> #2 at 1/10",
    "100 of #2 + 400 -> #3 at 1/50",
    "300 of #2 -> test 1",
    "450 of #3 -> test 2",
    "200 of #2 -> test 3",
  ]
}

test "a tiny test gets the smallest draw" {
  expect serial_steps(usual_bench(0, [bottle(5_000)], [needs(3, 1)])) == ["10 of #1 -> test 1"]
}

test "stock is used first, and is split so that both parts can be measured" {
  expect serial_steps(usual_bench(0, [bottle(5_000), tube(148, 10)], [needs(100, 10)]))
    == ["10 of #1 + 90 -> #3 at 1/10", "90 of #2, 10 of #3 -> test 1"]
}

test "more than a tube holds is made in several" {
  expect serial_steps(usual_bench(0, [bottle(5_000)], [needs(12_000, 10)])) == [
    "1000 of #1 + 9000 -> #2 at 1/10",
    "210 of #1 + 1890 -> #3 at 1/10",
    "9950 of #2, 2050 of #3 -> test 1",
  ]
}

test "what's lacking leaves out the reserve and the residue" {
  layout = serial(usual_bench(1_000, [bottle(1_500)], [needs(400, 1)]))
  expect layout.neat_ul == 400 and layout.lacking_ul() == 100
  expect serial(usual_bench(0, [bottle(1_500)], [needs(400, 10_007)])).unmakeable_ul == 400
}
