pub fn stance_of(essential: [Int] = [], unacceptable: [Int] = [], fine: [Int] = []) -> Stance {
  var marks = Map<Int, Mark>()
  for number in essential { marks[number] = :essential }
  for number in unacceptable { marks[number] = :unacceptable }
  for number in fine { marks[number] = :fine }
  Stance { marks }
}

test "a likely signer needs all of their essentials, and none of what they reject" {
  picky = stance_of(essential: [4, 2], unacceptable: [3], fine: [1])
  expect picky.would_sign([2, 4]) and picky.would_sign([5, 4, 1, 2])
  expect not picky.would_sign([2]) and not picky.would_sign([2, 3, 4])
  expect picky.obstacles([3]) == [2, 3, 4]
  expect picky.obstacles([]) == [2, 4]
}

test "a switch gains someone only if it's the last thing in their way" {
  picky = stance_of(essential: [1], unacceptable: [2])
  expect picky.effect_of_switch([2], each(1, 2)) == :unmoved
  expect picky.effect_of_switch([], 1) == :gained
  expect picky.effect_of_switch([1, 2], 2) == :gained
}

test "a switch loses only someone who would have signed" {
  picky = stance_of(essential: [1], unacceptable: [2], fine: [3])
  expect picky.effect_of_switch([1], each(1, 2)) == :lost
  expect picky.effect_of_switch([1], each(3, 4)) == :unmoved
  expect picky.effect_of_switch([], 2) == :unmoved
}
