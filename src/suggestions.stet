// Offers the editor a draft that more neighbors would sign.
import server/backend { User }
import ./access
import ./common_ground
import ./desk
import ./facts
import ./state { State }

pub data Change { key number: Int, topic: Text, is_addition: Bool }

// `likely` is how many would sign once all of the changes are made.
pub data Suggestion { changes: List<Change>, likely: Int, gained: List<Text>, lost: List<Text> }

pub type Advice = consider(Suggestion) | already_best | nothing_found

export query advice(user: User, db: State, id: Text) -> Advice {
  draft = access.letter(db, user, id, :oversee).draft
  available = access.paragraph_numbers(db, user, id)
  stances = access.unnamed_stances(db, user, id)
  finding = common_ground.find(stances, draft, available)
  suggested = finding.better else {
    // If cutting everything would gain someone, the switches say so, and "best" would contradict
    // them.
    is_blank_better =
      stances.count(it => it.would_sign([])) > stances.count(it => it.would_sign(draft))
    return if finding.is_complete and not is_blank_better { :already_best } else { :nothing_found }
  }

  switches = available.filter(number => draft.has(number) != suggested.has(number))
  everyone = desk.by_name(db, user, id)
  :consider(Suggestion {
    changes: switches.map(number => Change {
      number,
      topic: access.paragraph(db, user, id, number).topic,
      is_addition: suggested.has(number),
    }),
    likely: everyone.count(it => it.stance.would_sign(suggested)),
    gained: signing_only(everyone, suggested, and_not: draft),
    lost: signing_only(everyone, draft, and_not: suggested),
  })
}

fn signing_only(everyone: [desk.Named], draft: [Int], and_not: [Int]) -> List<Text> {
  signers = everyone.filter(it => it.stance.would_sign(draft) and not it.stance.would_sign(and_not))
  signers.map(it => it.name)
}

// Makes all of the switches together, so that nobody sees a draft that's halfway there.
export mutation adopt(user: User, edit db: State, id: Text, changes: List<Change>) {
  var letter = access.letter(db, user, id, :shape)
  for change in changes {
    invariant every number in letter.draft {
      facts.draft(db, id).has(number) or facts.is_on_offer(db, id, number)
    }

    paragraph = access.paragraph(db, user, id, change.number)
    desk.set_switch(edit letter.draft, change.number, paragraph, change.is_addition)
  }

  db.letters.put(id, letter)
}
