const westerly = Wind { from: :west, force: 3 }
const facing_west = Mill { facing: :west, aim: :west }

fn field(ground: Int, water: Size) -> Plot { Plot(:field, ground, 50, water) }

test "a mill does half the work one point off the wind, and none at two" {
  work = [Point.west, :northwest, :north, :east].map(facing => {
    Mill { facing, aim: :west }.work(field(-100, 50), field(-50, 50), westerly)
  })

  expect work == [:lifting(12), :lifting(6), :out_of_wind, :out_of_wind]
}

test "a mill slows as the lift nears a meter, and stalls beyond it" {
  work =
    [90, 100, 101].map(step => facing_west.work(field(-200, 50), field(step - 200, 50), westerly))
  expect work == [:lifting(6), :lifting(1), :stalled]
}

test "a full mill empties a field, where a gentle one leaves 30 units" {
  gentle = Mill { ..facing_west, setting: :gentle }
  target = field(-100, 50)
  expect facing_west.work(field(-100, 5), target, westerly) == :lifting(5)
  expect gentle.work(field(-100, 34), target, westerly) == :lifting(4)
  expect gentle.work(field(-100, 30), target, westerly) == :drained
  expect gentle.work(Plot(:basin, -100, 0, 5), target, westerly) == :lifting(5)
}

test "a mill stops when it's braked, or when the far side is brim full" {
  braked = Mill { ..facing_west, setting: :braked }
  expect braked.work(field(-100, 50), field(-100, 50), westerly) == :braked
  expect facing_west.work(field(-100, 50), field(-100, 107), westerly) == :lifting(3)
  expect facing_west.work(field(-100, 50), field(-100, 110), westerly) == :backed_up
}

test "the cap swings a point an hour, and follows the wind only if there's a miller" {
  var mill = Mill { facing: :north, aim: :east }
  mill.swing(westerly)
  expect mill.facing == :northeast
  mill.has_miller = true
  for _ in 0..3 { mill.swing(westerly) }
  expect mill.facing == :west
}
