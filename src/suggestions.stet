// Offers the editor a draft that more neighbors would sign.
part proofs/suggestions

import calls
import server/backend { User }
import ./access
import ./common_ground
import ./desk
import ./facts { likely }
import ./figures { Figures }
import ./kinship { Kinship }
import ./quotas
import ./stance { Stance }
import ./state { State }

// An addition that `replaces` another wording is a swap.
pub data Change { key number: Int, topic: Text, is_addition: Bool, replaces: Int? = none }

// `likely` is how many would sign once all of the changes are made.
pub data Suggestion {
  changes: List<Change>,
  likely: Int,
  gained: List<Text>,
  lost: List<Text>,
  may_be_beaten: Bool,
}

// With `nothing_found`, the search finished, and only a blank page would beat the draft. With
// `cut_short`, it gave up before it found a better letter.
pub type Advice =
  | consider(Suggestion)
  | already_best
  | nothing_found
  | cut_short(is_blank_better: Bool)

spec fn Advice.admits_doubt(self) -> Bool {
  self is :cut_short(_) or (self is :consider(suggestion) and suggestion.may_be_beaten)
}

spec fn Advice.signers(self, db: State, id: Str) -> Int {
  if self is :consider(suggestion) {
    suggestion.likely
  } else {
    likely(db, id, facts.draft(db, id))
  }
}

spec fn is_possible(db: State, id: Str, draft: [Int]) -> Bool {
  facts.has_one_wording_each(facts.kinship(db, id), draft)
    and every number in draft { facts.is_on_offer(db, id, number) }
}

// No switch that leaves a paragraph in the draft gives it more than this many likely signers.
spec fn no_switch_beats(db: State, id: Str, draft: [Int], signers: Int) -> Bool {
  every number: Int {
    if facts.is_on_offer(db, id, number)
        and not facts.with_switch(facts.kinship(db, id), draft, number).is_empty() {
      likely(db, id, facts.with_switch(facts.kinship(db, id), draft, number)) <= signers
    }
  }
}

spec fn swaps_out(change: Change, kin: Kinship, number: Int) -> Bool {
  change.is_addition and change.number != number and facts.are_kin(kin, change.number, number)
}

// Each of them would flip a switch that the desk has now, and none is half of another's swap.
spec fn are_current(changes: [Change], db: State, id: Str) -> Bool {
  every it in changes {
    facts.is_on_offer(db, id, it.number)
      and it.is_addition != facts.draft(db, id).has(it.number)
      and db.paragraphs.row((id, it.number)) is some(saved)
      and it.topic == saved.topic
      and every other in changes { not swaps_out(other, facts.kinship(db, id), it.number) }
  }
}

spec fn Change.says_what_it_replaces(self, kin: Kinship, draft: [Int]) -> Bool {
  replaced = @replaces else return every number in draft { not swaps_out(self, kin, number) }
  draft.has(replaced) and swaps_out(self, kin, replaced)
}

spec fn lead_to(changes: [Change], kin: Kinship, draft: [Int], adopted: [Int]) -> Bool {
  every number: Int {
    adopted.has(number)
      == if any it in changes { it.number == number } {
        not draft.has(number)
      } else {
        draft.has(number) and every it in changes { not swaps_out(it, kin, number) }
      }
  }
}

spec fn Suggestion.describes(self, db: State, id: Str, adopted: [Int]) -> Bool {
  (kin, draft) = (facts.kinship(db, id), facts.draft(db, id))
  not adopted.is_empty()
    and is_possible(db, id, adopted)
    and (every it in @changes { it.says_what_it_replaces(kin, draft) })
    and @foretells(db, id, adopted)
}

spec fn Suggestion.foretells(self, db: State, id: Str, adopted: [Int]) -> Bool {
  facts.are_figures_of(@likely, @gained, @lost, db, id, adopted)
}

export query advice(user: User, db: State, id: Text) -> Advice {
  spec present = facts.draft(db, id)
  claim succeeds == (facts.is_up(db, id) and facts.is_editor(db, user, id))

  // The editor is never told to stop looking while there's a better draft.
  claim if succeeds and result is :already_best {
    every rival: List<Int> {
      if is_possible(db, id, rival) { likely(db, id, rival) <= likely(db, id, present) }
    }
  }

  claim if succeeds and result is :consider(suggestion) {
    are_current(suggestion.changes, db, id) and suggestion.likely > likely(db, id, present)
  }

  claim if succeeds and result is :consider(suggestion) and facts.drafts_are_sound(db) {
    any adopted: List<Int> {
      lead_to(suggestion.changes, facts.kinship(db, id), present, adopted)
        and suggestion.describes(db, id, adopted)
        and no_switch_beats(db, id, adopted, suggestion.likely)
    }
  }

  // No letter beats the advice, or else the editor is told that one might.
  claim if succeeds and not result.admits_doubt() {
    every rival: List<Int> {
      if is_possible(db, id, rival) and not rival.is_empty() {
        likely(db, id, rival) <= result.signers(db, id)
      }
    }
  }

  // They're only told so if the search gave up.
  claim if succeeds
      and every common_ground.find(_, _, _, _, _) returned found { found.is_complete } {
    not result.admits_doubt()
  }

  claim if succeeds and result is :cut_short(is_blank_better) {
    is_blank_better == (likely(db, id, []) > likely(db, id, present))
  }

  // Following the advice is never worse than making one of the switches that are shown beside it.
  claim if succeeds and facts.drafts_are_sound(db) {
    no_switch_beats(db, id, present, result.signers(db, id))
  }

  draft = access.letter(db, user, id, :oversee).draft
  available = access.numbers_on_offer(db, user, id)
  stances = access.unnamed_stances(db, user, id)
  kin = db.kinship(id)
  finding = common_ground.find(stances, kin, draft, available)
  prove every number: Int { available.has(number) == facts.is_on_offer(db, id, number) }
  prove every rival: List<Int> {
    common_ground.likely(stances, kin, rival) == likely(db, id, rival)
  }

  prove every rival: List<Int> {
    stances.count(it => it.would_sign(kin, rival)) == likely(db, id, rival)
  }

  proof switches_are_the_desks(
    stances,
    available,
    db,
    id,
    draft,
    finding.signers(stances, kin, draft),
  )
  suggested = finding.better else {
    // If cutting everything would gain someone, the switches say so, and "best" would contradict
    // them.
    is_blank_better =
      stances.count(it => it.would_sign(kin, [])) > stances.count(it => it.would_sign(kin, draft))
    if not finding.is_complete { return :cut_short(is_blank_better) }
    return if is_blank_better { :nothing_found } else { :already_best }
  }

  proof switches_are_the_desks(stances, available, db, id, suggested, likely(db, id, suggested))
  :consider(
    suggestion_of(db, user, id, draft, available, suggested, may_be_beaten: not finding.is_complete)
  )
}

fn suggestion_of(
  db: State,
  user: User,
  id: Str,
  draft: [Int],
  available: [Int],
  suggested: [Int],
  may_be_beaten: Bool,
) -> Suggestion {
  proved require draft == facts.draft(db, id)
    and common_ground.is_letter(facts.kinship(db, id), suggested, available)
  proved require every number: Int { available.has(number) == facts.is_on_offer(db, id, number) }
  claim succeeds == (facts.is_up(db, id) and facts.is_editor(db, user, id))
  claim if succeeds { are_current(result.changes, db, id) }
  claim if succeeds {
    result.describes(db, id, suggested) and result.may_be_beaten == may_be_beaten
  }

  claim if succeeds and facts.drafts_are_sound(db) {
    lead_to(result.changes, facts.kinship(db, id), draft, suggested)
  }

  kin = db.kinship(id)

  // A wording that's swapped out isn't listed as a cut too.
  switches = available.filter(number => {
    if draft.has(number) {
      kin.wording_in(suggested, number) is none
    } else {
      suggested.has(number)
    }
  })

  changes = switches.map(number => Change {
    number,
    topic: access.wording(db, user, id, number).topic,
    is_addition: suggested.has(number),
    replaces: if draft.has(number) { none } else { kin.wording_in(draft, number) },
  })

  prove every number: Int {
    (any it in changes { it.number == number }) == switches.has(number)
  }

  prove if facts.drafts_are_sound(db) { lead_to(changes, kin, draft, suggested) } by {
    prove every number: Int {
      switches.has(number) == is_listed(kin, draft, suggested, number)
    }

    changes_lead_there(changes, kin, draft, suggested)
  }

  Figures { likely: count, gained, lost } = figures.of_draft(db, user, id, suggested)
  Suggestion { changes, likely: count, gained, lost, may_be_beaten }
}

// Makes all of the switches together, so that nobody sees a draft that's halfway there.
export mutation adopt(user: User, edit db: State, id: Text, shown: Suggestion) {
  claim every adopted: List<Int> {
    if facts.is_open(old db, id)
        and facts.is_editor(old db, user, id)
        and facts.drafts_are_sound(old db)
        and shown.changes.size <= quotas.wordings_on_offer
        and are_current(shown.changes, old db, id)
        and lead_to(shown.changes, facts.kinship(old db, id), facts.draft(old db, id), adopted)
        and not adopted.is_empty()
        and shown.foretells(old db, id, adopted)
        and no_switch_beats(old db, id, adopted, likely(old db, id, adopted)) {
      succeeds
    }
  }

  claim if succeeds and are_current(shown.changes, old db, id) {
    lead_to(shown.changes, facts.kinship(old db, id), facts.draft(old db, id), facts.draft(db, id))
  }

  // However old the editor's screen was, no switch would then gain more than it loses.
  claim if succeeds and facts.drafts_are_sound(old db) {
    no_switch_beats(db, id, facts.draft(db, id), likely(db, id, facts.draft(db, id)))
  }

  // And they get just the count, gains and losses that it showed, and never a blank page.
  claim if succeeds { shown.foretells(old db, id, facts.draft(db, id)) }
  claim if succeeds { not facts.draft(db, id).is_empty() }

  claim db.differs_only_in_letters(old db)
  claim if fails { identical(db, old db) }

  var letter = access.letter(db, user, id, :shape)
  quotas.check_wording_count(shown.changes.size)
  letter.draft = with_changes(db, user, id, letter.draft, shown.changes)
  if not is_up_to_date(db, user, id, shown, letter.draft) {
    fail calls.invalid(
      "That suggestion is out of date, so nothing was switched. Please look again."
    )
  }

  db.letters.put(id, letter)
}

fn with_changes(db: State, user: User, id: Str, draft: [Int], changes: [Change]) -> List<Int> {
  spec saved_kin = facts.kinship(db, id)
  proved require facts.is_up(db, id) and draft == facts.draft(db, id)
  claim if are_current(changes, db, id) { succeeds and lead_to(changes, saved_kin, draft, result) }

  claim if succeeds {
    every number in result { draft.has(number) or facts.is_on_offer(db, id, number) }
  }

  claim if succeeds and facts.has_one_wording_each(saved_kin, draft) {
    facts.has_one_wording_each(saved_kin, result)
  }

  kin = db.kinship(id)
  var changed: List<Int> = draft
  for done, change in changes {
    invariant if are_current(changes, db, id) { lead_to(changes[..done], kin, draft, changed) }
    invariant every number in changed { draft.has(number) or facts.is_on_offer(db, id, number) }
    invariant if facts.has_one_wording_each(kin, draft) { facts.has_one_wording_each(kin, changed) }

    saved = access.wording(db, user, id, change.number)
    desk.set_switch(edit changed, kin, change.number, saved, change.is_addition)
  }

  changed
}

// Its figures are right for the `adopted` draft, which isn't blank, and which no switch improves.
spec fn Suggestion.still_holds(self, db: State, id: Str, adopted: [Int]) -> Bool {
  not adopted.is_empty()
    and @foretells(db, id, adopted)
    and no_switch_beats(db, id, adopted, likely(db, id, adopted))
}

// The marks or the draft may have changed since the suggestion was shown.
fn is_up_to_date(db: State, user: User, id: Str, shown: Suggestion, adopted: [Int]) -> Bool {
  proved require facts.is_up(db, id) and facts.is_editor(db, user, id)
  claim succeeds
  claim if succeeds and result { not adopted.is_empty() and shown.foretells(db, id, adopted) }
  claim every same: List<Int> {
    if succeeds and is_possible(db, id, adopted) and have_same_wordings(same, adopted) {
      result == shown.still_holds(db, id, same)
    }
  }

  proof holding_ignores_order(shown, db, id, adopted)
  if adopted.is_empty() { return false }
  current = figures.of_draft(db, user, id, adopted)
  shown.likely == current.likely
    and are_same_names(shown.gained, current.gained)
    and are_same_names(shown.lost, current.lost)
    and not a_switch_gains(db, user, id, adopted)
}

fn are_same_names(names: [Text], others: [Text]) -> Bool {
  claim result == is_permutation(names, others)

  names.sorted() == others.sorted()
}

fn a_switch_gains(db: State, user: User, id: Str, draft: [Int]) -> Bool {
  proved require facts.is_up(db, id) and facts.is_editor(db, user, id)
  claim succeeds
  claim if succeeds and is_possible(db, id, draft) {
    result != no_switch_beats(db, id, draft, likely(db, id, draft))
  }

  available = access.numbers_on_offer(db, user, id)
  stances = access.unnamed_stances(db, user, id)
  proof switches_are_the_desks(stances, available, db, id, draft, likely(db, id, draft))
  common_ground.after_best_switch(stances, db.kinship(id), draft, available) is not none
}
