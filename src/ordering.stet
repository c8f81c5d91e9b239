// The order that wordings, paragraphs and signatures are listed in. Nothing here tests who is
// asking, so get the letter or the version from access.stet first.
part proofs/ordering

import ./facts
import ./rows
import ./state { Letter, Signature, State, Version }

// ## The editor's order

// A paragraph's wordings share its place, earliest first. Paragraphs that the editor hasn't placed
// yet come last, also earliest first.
pub fn of_wordings(db: State, id: Str, letter: Letter, numbers: [Int]) -> List<Int> {
  proved require identical(db.letters.row(id), some(letter)) and numbers.all_distinct(it => it)
  claim every number: Int { result.has(number) == numbers.has(number) }
  claim facts.is_in_order(db, id, result)

  // Thousands may be set aside, so this looks up each place just once.
  kin = db.kinship(id)
  placed = numbers.map(number => {
    paragraph = kin.paragraph(number)
    (letter.order.find(paragraph) else letter.order.size, paragraph, number)
  })

  placed.sorted().map(it => it.2)
}

// Every paragraph of the letter. Those that are set aside have places to keep too, so a new order
// has to start from this.
pub fn of_paragraphs(db: State, id: Str, letter: Letter) -> List<Int> {
  proved require identical(db.letters.row(id), some(letter))
  claim result.all_distinct(it => it)
  claim facts.is_whole_order(result, db, id)

  kin = db.kinship(id)
  paragraphs = kin.paragraphs(db.wordings(id).map(it => it.0))
  order = of_wordings(db, id, letter, paragraphs)
  proof first_wordings_stand_for_all(order, db, id)
  order
}

// The `chosen` paragraphs take that order, among the places that they hold.
pub fn rearranged(order: [Int], chosen: [Int]) -> List<Int> {
  proved require order.all_distinct(it => it) and chosen.all_distinct(it => it)
  claim result.size == order.size
  claim every place, it in order { chosen.has(it) or result[place] == it }
  claim every j in 0..chosen.size {
    every i in 0..j {
      (result.find(chosen[i]) else result.size) < (result.find(chosen[j]) else result.size)
    }
  }

  held = chosen.map(it => order.find(it) else panic("each paragraph has a place"))
  prove every i, place in held { 0 <= place < order.size and order[place] == chosen[i] }
  prove held.all_distinct(it => it)
  prove every at, it in order { chosen.has(it) == held.has(at) }
  places = held.sorted()
  prove places.strictly_sorted((a, b) => a < b)
  prove every at, it in order { chosen.has(it) == places.has(at) }
  var changed: List<Int> = order
  for i, place in places {
    invariant changed.size == order.size
    invariant every j in 0..i { changed[places[j]] == chosen[j] }
    invariant every at in 0..order.size { places[..i].has(at) or changed[at] == order[at] }

    changed[place] = chosen[i]
  }

  prove every i, it in chosen { changed.find(it) == some(places[i]) } by {
    prove every at in 0..order.size { changed[at] != it or at == places[i] }
  }

  changed
}

// ## What was frozen and signed

// The numbers of its wordings, as it reads. The first release didn't save them in that order, so
// this goes by its words.
pub fn of_version(db: State, id: Str, version: Version) -> List<Int> {
  spec wordings = version.contents.paragraphs
  claim facts.is_reading_order(result, version, db, id)

  var numbers = copy version.draft
  for place in 0..numbers.size {
    invariant is_permutation(numbers, version.draft)
    invariant facts.line_up(numbers[..place], wordings, db, id)
    invariant numbers == version.draft or not facts.line_up(version.draft, wordings, db, id)

    wording = version.contents.paragraphs[place]
    ahead = numbers[place..].find_where(it => db.paragraphs.get((id, it))?.wording == wording)
      else panic("a version has the words of its paragraphs")
    numbers.swap(place, place + ahead)
  }

  numbers
}

// A version's signatures with their owners' ids, in the order that they were made.
pub fn of_signatures(db: State, id: Str, number: Int) -> List<(Text, Signature)> {
  claim facts.is_signing_order(result, db, id, number)

  found = rows.under(db.signatures, (id, number))
  prove identical(found, db.signatures.entries().filter(row => row.0.0 == id and row.0.1 == number))

  saved = found.map(row => (row.0.2, row.1))
  prove saved.strictly_sorted((a, b) => a.0 < b.0)
  saved.sorted_by(it => it.1.signed_at)
}
