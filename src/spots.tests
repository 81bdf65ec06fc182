import /test/helpers/samples { large_frame, large_lettering, large_panel, large_words }
import ./scene { Direction }
import ./wrap { wrappings }

fn spot(x: Int, y: Int, effort: Effort = :relaxed, direction: Direction = :left_to_right) -> Spot? {
  panel = large_panel([Point(400, 400)], direction)
  shapes = wrappings(large_words("hello there"), large_lettering, large_frame)
  Survey(panel, large_frame, 0, large_lettering, effort).spot_at(shapes[0], x, y)
}

fn total(found: Spot?) -> F64 {
  Spot { cost, tail_cost, .. } = found else panic("the sample has room")
  cost + tail_cost
}

test "there's no spot on a face or over the edge" {
  expect spot(400, 380) is none and spot(10, 100) is none and spot(5_000_000, 100) is none
}

test "just above the speaker is better than far away or below" {
  expect total(spot(400, 230)) < total(spot(100, 50))
  expect total(spot(400, 230)) < total(spot(400, 510))
}

test "a crowded panel is filled from where reading starts" {
  expect total(spot(100, 50, :packed)) < total(spot(400, 230, :packed))
  expect total(spot(100, 50, :packed)) < total(spot(700, 50, :packed))
  expect total(spot(700, 50, :packed, :right_to_left))
    < total(spot(100, 50, :packed, :right_to_left))
}

test "no spot costs less than the least for its row" {
  panel = large_panel([Point(400, 550)], each(:left_to_right, :right_to_left))
  survey = Survey(panel, large_frame, 0, large_lettering, each(Effort.all))
  shape = wrappings(large_words("a few words"), large_lettering, large_frame)[0]
  for y in survey.rows(shape) {
    spots = survey.columns(shape).filter_map(x => survey.spot_at(shape, x, y))
    expect spots.all(spot => spot.cost >= survey.least_cost_in_row(shape, y))
  }
}
