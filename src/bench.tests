import ./fixtures { bottle, tube, usual_bench }

test "the reserve and the residue aren't free" {
  bench = usual_bench(1_000, [bottle(5_000), tube(500, 1), tube(500, 10), tube(59, 10)])
  expect bench.held() == [1_000, 0, 0, 0]
  expect bench.free() == [3_800, 450, 450, 0]
  expect bench.reserve_missing() == 0
}

test "after a spill, undiluted portions and new bottles make up the reserve" {
  var bench = usual_bench(1_000, [bottle(5_000), tube(500, 10), tube(350, 1)])
  bench.spill(1, 4_500)
  expect bench.held() == [300, 0, 300] and bench.free() == [0, 450, 0]
  expect bench.reserve_missing() == 400
  bench.receive(2_000)
  expect bench.held() == [300, 0, 300, 400] and bench.reserve_missing() == 0
}

test "no part of the reserve is too small to pipette" {
  expect usual_bench(100, [bottle(209), bottle(297), bottle(900)]).held() == [0, 97, 10]
}

test "a spill can empty a tube, and no more" {
  var bench = usual_bench(1_000, [bottle(5_000)])
  expect bench.spill(1, 5_001) fails error.Error { code: "not_enough", .. }
  expect bench.spill(each(0, 2, Int.min_value()), 1) fails error.Error { code: "no_such_tube", .. }
  bench.spill(1, 5_000)
  expect bench.tubes[0].volume_ul == 0 and bench.reserve_missing() == 1_000
}

test "a release frees that much of the reserve" {
  var bench = usual_bench(1_000, [bottle(1_200)])
  expect bench.release(1_001) fails error.Error { code: "over_reserve", .. }
  bench.release(400)
  expect bench.held() == [600] and bench.free() == [400]
}
