// Reordering paragraphs. The page does this too, to show a move before it's saved.

spec fn place(order: [Int], paragraph: Int) -> Int { order.find(paragraph) else order.size }

// Puts the `paragraph` just before `before`, or last if that isn't among the others.
pub fn moved(order: [Int], paragraph: Int, before: Int?) -> List<Int> {
  claim result.has(paragraph)
  claim every a in order { result.has(a) }
  claim every a in order {
    every b in order {
      a == paragraph
        or b == paragraph
        or (place(result, a) < place(result, b)) == (place(order, a) < place(order, b))
    }
  }

  claim every other in order {
    other == paragraph
      or (place(result, paragraph) < place(result, other))
        == (before is some(next)
          and next != paragraph
          and place(order, next) <= place(order, other))
  }

  var others = order.filter(other => other != paragraph)
  others.insert(others.find_where(other => other == before) else others.size, paragraph)
  others
}

expect moved([1, 2, 3], 3, 1) == [3, 1, 2]
expect moved([1, 2, 3], 1, 3) == [2, 1, 3]
expect moved([1, 2, 3], 1, none) == [2, 3, 1]
expect moved([1, 2, 3], 1, 9) == [2, 3, 1]
