import ./kinship { kinship_of, no_kin }

pub fn stance_of(essential: [Int] = [], unacceptable: [Int] = [], fine: [Int] = []) -> Stance {
  var marks = Map<Int, Mark>()
  for number in essential { marks[number] = :essential }
  for number in unacceptable { marks[number] = :unacceptable }
  for number in fine { marks[number] = :fine }
  Stance { marks }
}

test "a likely signer needs all of their essentials, and none of what they reject" {
  picky = stance_of(essential: [4, 2], unacceptable: [3], fine: [1])
  expect picky.would_sign(no_kin, [2, 4]) and picky.would_sign(no_kin, [5, 4, 1, 2])
  expect not picky.would_sign(no_kin, [2]) and not picky.would_sign(no_kin, [2, 3, 4])
  expect picky.obstacles(no_kin, [3]) == [2, 3, 4]
  expect picky.obstacles(no_kin, []) == [2, 4]
}

test "a switch gains someone only if it's the last thing in their way" {
  picky = stance_of(essential: [1], unacceptable: [2])
  expect picky.effect_of_switch(no_kin, [2], each(1, 2)) == :unmoved
  expect picky.effect_of_switch(no_kin, [], 1) == :gained
  expect picky.effect_of_switch(no_kin, [1, 2], 2) == :gained
}

test "a switch loses only someone who would have signed" {
  picky = stance_of(essential: [1], unacceptable: [2], fine: [3])
  expect picky.effect_of_switch(no_kin, [1], each(1, 2)) == :lost
  expect picky.effect_of_switch(no_kin, [1], each(3, 4)) == :unmoved
  expect picky.effect_of_switch(no_kin, [], 2) == :unmoved
}

// ## Other wordings

test "any wording that they marked essential meets their need, and no other does" {
  kin = kinship_of([[1, 2, 3, 4]])
  picky = stance_of(essential: [1, 2], fine: [3])
  expect picky.would_sign(kin, [each(1, 2)])
  expect not picky.would_sign(kin, [each(3, 4, 5)])
  expect picky.obstacles(kin, [3]) == [1, 2] and picky.obstacles(kin, [4]) == [1, 2, 4]
}

test "a wording awaits only those who insist on or reject another of the same paragraph" {
  kin = kinship_of([[1, 2], [3, 4], [5, 6], [7, 8]])
  picky = stance_of(essential: [2], unacceptable: [3, 9], fine: [5])
  expect [1, 2, 3, 4, 5, 6, 7, 8, 9, 10].filter(it => picky.owes_answer(kin, it)) == [1, 4]
  expect picky.would_sign(kin, [2, 6, 8, 10]) and not picky.would_sign(kin, [2, 4])
  expect stance_of(unacceptable: [3], fine: [4]).would_sign(kin, [4])
}
