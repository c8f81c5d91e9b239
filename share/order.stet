// Reordering paragraphs. The page does this too, to show a move before it's saved.

// Puts `number` just before `before`, or last if that isn't among the others.
pub fn moved(order: [Int], number: Int, before: Int?) -> List<Int> {
  var others = order.filter(other => other != number)
  others.insert(others.find_where(other => other == before) else others.size, number)
  others
}

expect moved([1, 2, 3], 3, 1) == [3, 1, 2]
expect moved([1, 2, 3], 1, 3) == [2, 1, 3]
expect moved([1, 2, 3], 1, none) == [2, 3, 1]
expect moved([1, 2, 3], 1, 9) == [2, 3, 1]
