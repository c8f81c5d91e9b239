pub const no_kin = Kinship {}

// Each list has the wordings of one paragraph, each of which came from the one before it.
pub fn kinship_of(paragraphs: [List<Int>]) -> Kinship {
  var kin = Kinship {}
  for wordings in paragraphs {
    for i in 1..wordings.size { kin = kin.with_wording(wordings[i], source: wordings[i - 1]) }
  }

  kin
}

test "wordings that come from one another are one paragraph" {
  kin = kinship_of([[2, 4, 6], [3, 5]])
  expect [1, 2, 3, 4, 5, 6, 7].map(number => kin.paragraph(number)) == [1, 2, 3, 2, 3, 2, 7]
  expect kin.joins(6, 2) and kin.joins(1, 1) and not kin.joins(4, 5)
}
