import /test/helpers/samples { oval_at }

const first = oval_at(400, 100)

test "a balloon below comes later, on either side" {
  expect reads_after(oval_at(each(100, 400, 700), 200), first, each(Direction.all))
}

test "level balloons are read along the direction" {
  expect reads_after(oval_at(610, 100), first, :left_to_right)
  expect not reads_after(oval_at(610, 100), first, :right_to_left)
  expect reads_after(oval_at(190, 199), first, :right_to_left)
  expect not reads_after(oval_at(190, 199), first, :left_to_right)
}

test "a balloon that starts any higher never comes later" {
  expect not reads_after(oval_at(each(100, 700), 99), first, each(Direction.all))
}

test "a level balloon has to be clearly farther along" {
  expect reads_after(oval_at(500, 195), first, :left_to_right)
  expect not reads_after(oval_at(499, 195), first, :left_to_right)
}
