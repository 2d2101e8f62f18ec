import random
import ./model
import ./places { Place }
import ./samples { marker_at }
import ./screens { Screen }

// The screen is 20 pixels wide, so it can show the cafe once the car has reached 112.
fn road() -> Scene {
  cafe = Place { name: "cafe", marker: marker_at(130, 100), weight: 5 }
  Scene(Screen(20, 10, []), [10], [cafe])
}

fn cars_at(xs: [Int]) -> List<Required> { xs.map(x => Required([marker_at(x, 100)])) }
fn at(x: Int, score: Int) -> Scored { Scored { view: View { zoom: 10, x, y: 101 }, score } }

test "the view stays until the car would be clipped" {
  expect plan(road(), cars_at([50, 59, 60]), 1)
    == [:first(at(51, 0)), :kept(at(51, 0)), :forced(at(61, 0))]
}

test "a gain of just min_gain is worthwhile, and less isn't" {
  expect plan(road(), cars_at([105, 112]), 5) == [:first(at(106, 0)), :improved(at(122, 5))]
  expect plan(road(), cars_at([105, 112]), 6) == [:first(at(106, 0)), :kept(at(106, 0))]
  expect plan(road(), cars_at([105, 112]), Int.max_value())[1] == :kept(at(106, 0))
}

test "the last view outlasts an impossible step" {
  far_turn: Required = [marker_at(50, 100), marker_at(90, 100)]
  expect plan(road(), [far_turn, [marker_at(50, 100)], far_turn, [marker_at(53, 100)]], 1)
    == [:impossible, :first(at(51, 0)), :impossible, :kept(at(51, 0))]
}

test "a step that's repeated has the same view, or is impossible again" {
  (far_turn, near_cafe): (Required, Required) =
    ([marker_at(50, 100), marker_at(90, 100)], [marker_at(112, 100)])
  expect plan(road(), [far_turn, far_turn, near_cafe, near_cafe, near_cafe, far_turn], 1) == [
    :impossible,
    :impossible,
    :first(at(122, 5)),
    :kept(at(122, 5)),
    :kept(at(122, 5)),
    :impossible,
  ]
}

test "a drive with no steps has no views" { expect plan(road(), [], 1).is_empty() }

test "a drive agrees with a look at every center" (seed: u32) {
  var rng = random.new(seed)
  scene = model.random_scene(edit rng)
  min_gain = Gain(1 + rng.below(4))
  steps = List.filled_by(
    5,
    _ => Required(List.filled_by(1 + rng.below(2), _ => model.random_marker(edit rng))),
  )

  expect plan(scene, steps, min_gain) == model.plain_plan(scene, steps, min_gain)
}

test "so does a drive among groups" (seed: u32) {
  var rng = random.new(seed)
  (min_gain, gap) = (Gain(1 + rng.below(4)), rng.below(5))
  scene = model.random_scene(edit rng, gap)
  steps = List.filled_by(5, _ => Required([model.random_marker(edit rng)]))
  expect plan(scene, steps, min_gain) == model.plain_plan(scene, steps, min_gain, gap)
}
