// Who another draft would gain and lose. A suggestion and putting the draft back both show this,
// and work it out again when the editor presses.
import server/backend { User }
import ./access
import ./desk { Named }
import ./facts
import ./kinship { Kinship }
import ./state { State }

// `likely` is how many would sign the other draft.
pub data Figures { likely: Int, gained: List<Text>, lost: List<Text> }

// Compares the `later` wordings with the saved draft, by today's marks.
pub fn of_draft(db: State, user: User, id: Str, later: [Int]) -> Figures {
  claim succeeds == (facts.is_up(db, id) and facts.is_editor(db, user, id))
  claim if succeeds {
    facts.are_figures_of(result.likely, result.gained, result.lost, db, id, later)
  }

  draft = access.letter(db, user, id, :oversee).draft
  kin = db.kinship(id)
  everyone = desk.by_name(db, user, id)
  proof movers_are_right(everyone, db, id, kin, later, draft)
  proof movers_are_right(everyone, db, id, kin, draft, later)
  Figures {
    likely: everyone.count(it => it.stance.would_sign(kin, later)),
    gained: signing_only(everyone, kin, later, and_not: draft),
    lost: signing_only(everyone, kin, draft, and_not: later),
  }
}

fn signing_only(everyone: [Named], kin: Kinship, draft: [Int], and_not: [Int]) -> List<Text> {
  signers = everyone.filter(
    it => it.stance.would_sign(kin, draft) and not it.stance.would_sign(kin, and_not)
  )
  signers.map(it => it.name)
}

proof fn movers_are_right(
  everyone: [Named],
  db: State,
  id: Str,
  kin: Kinship,
  draft: [Int],
  other: [Int],
) {
  require is_permutation(everyone, facts.named(db, id)), identical(kin, facts.kinship(db, id))
  claim everyone.count(it => it.stance.would_sign(kin, draft)) == facts.likely(db, id, draft)
  claim facts.are_names_of(
    signing_only(everyone, kin, draft, other),
    db,
    id,
    it => facts.signs(it, kin, draft) and not facts.signs(it, kin, other),
  )

  desk.counts_the_same(everyone, db, id, it => facts.signs(it, kin, draft))
  desk.picks_the_same_names(
    everyone,
    db,
    id,
    it => it.would_sign(kin, draft) and not it.would_sign(kin, other),
    it => facts.signs(it, kin, draft) and not facts.signs(it, kin, other),
  )
}
