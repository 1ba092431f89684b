import ./border { Border }
import ./district { District }

test "a new mill faces the wind and pumps at full, the way round that was ordered" {
  var polder = copy District.molenwaard.polder()
  Order.build_mill(1, 6).carry_out(edit polder, :southwest)
  index = polder.border_between(1, 6) else panic("they're neighbors")
  mill = Mill { facing: :southwest, aim: :southwest, setting: :full, has_miller: false }
  var expected = copy District.molenwaard.polder().borders
  expected[index] = Border { from: 1, to: 6, works: :mill(mill) }
  expect polder.borders == expected
}

test "each chore changes just one thing about a mill" (mill: Mill, aim: Point, setting: Setting) {
  expect tended(:mill(mill), :aim(aim)) == :mill(Mill { ..mill, aim })
  expect tended(:mill(mill), :set(setting)) == :mill(Mill { ..mill, setting })
  expect tended(:mill(mill), :hire_miller) == :mill(Mill { ..mill, has_miller: true })
  expect tended(:mill(mill), :pull_down) == :bank
}

test "a mill that has a miller can't be aimed, but can still be set or pulled down" {
  var polder = copy District.molenwaard.polder()
  Order.tend(0, :hire_miller).carry_out(edit polder, :west)
  expect Order.tend(0, :aim(:north)).refusal(polder) == :has_miller
  expect Order.tend(0, :set(:braked)).refusal(polder) is none
  expect Order.tend(0, :pull_down).refusal(polder) is none
  expect Order.tend(1, :aim(:north)).refusal(polder) is none
}
