// Which of a letter's wordings are one paragraph.
//
// Each wording has its own `number`, which is the "¶3" that people see, and is what a draft, a mark
// and a version hold. A `paragraph` goes by the number of its first wording, which is what a
// letter's order holds. The screens say "paragraph" for both, and so do the names of the saved
// table and of the calls in paragraphs.stet.
import ./facts

// By wording. A paragraph that has just one wording isn't listed.
pub data Kinship { firsts: Map<Int, Int> = Map() }
  where firsts.all((_, first) => firsts.get(first) == some(first))

pub fn Kinship.paragraph(self, number: Int) -> Int { @firsts.get(number) else number }

// Whether they're wordings of one paragraph.
pub fn Kinship.joins(self, a: Int, b: Int) -> Bool { @paragraph(a) == @paragraph(b) }

// Most paragraphs have just one wording, so this saves looking for the rest.
pub fn Kinship.has_others(self, number: Int) -> Bool {
  claim every other: Int {
    result or other == number or not facts.are_kin(self, other, number)
  }

  @firsts.has(number)
}

// The wording that the draft has of this one's paragraph, if it has any.
pub fn Kinship.wording_in(self, draft: [Int], number: Int) -> Int? {
  claim if result is some(found) { draft.has(found) and facts.are_kin(self, found, number) }
  claim if result is none {
    every other in draft { not facts.are_kin(self, other, number) }
  }

  draft.first_where(other => @joins(other, number))
}

pub fn Kinship.has_one_wording_each(self, draft: [Int]) -> Bool {
  claim result == facts.has_one_wording_each(self, draft)

  draft.all(a => not @has_others(a) or draft.all(b => a == b or not @joins(a, b)))
}

// Leaves just the earliest of each paragraph's wordings.
pub fn Kinship.earliest(self, numbers: [Int]) -> List<Int> {
  claim result == numbers.filter(number => facts.is_earliest(self, numbers, number))

  numbers.filter(number => not numbers.any(other => other < number and @joins(other, number)))
}

// The paragraphs that these are wordings of, in the order that they first appear.
pub fn Kinship.paragraphs(self, numbers: [Int]) -> List<Int> {
  claim every paragraph: Int {
    result.has(paragraph) == any number in numbers { @paragraph(number) == paragraph }
  }

  claim result.all_distinct(it => it)

  var found = List<Int>()
  for number in numbers {
    if not found.has(@paragraph(number)) { found.push(@paragraph(number)) }
  }

  found
}

pub fn Kinship.with_wording(self, number: Int, source: Int) -> Kinship {
  claim result.paragraph(number) == @paragraph(source)
  claim every other: Int {
    other == number or result.paragraph(other) == @paragraph(other)
  }

  var firsts = copy @firsts
  first = @paragraph(source)
  if not firsts.has(first) { firsts[first] = first }
  firsts[number] = first
  Kinship { firsts }
}
