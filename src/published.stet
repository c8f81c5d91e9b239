// The frozen versions, which anyone may read.
import ./access
import ./facts
import ./freezing { Contents }
import ./state { Signature, State }

pub data Listing {
  key id: Text,
  number: Int,
  title: Text,
  recipient: Text,
  opening: Text,
  signature_count: Int,
}

spec fn Listing.is_right(self, db: State) -> Bool {
  frozen = db.versions.row((@id, @number)) else return false
  @number == facts.newest_version(db, @id)
    and @title == frozen.contents.title
    and @recipient == frozen.contents.recipient
    and frozen.contents.paragraphs.first() == some(@opening)
    and @signature_count == facts.signature_count(db, @id, @number)
}

pub data VersionSummary { key number: Int, frozen_at: Moment, signature_count: Int }
pub data Signer { name: Text, detail: Text }

// `history` has every version of the letter, newest first.
pub data OpenLetter {
  contents: Contents,
  frozen_at: Moment,
  signers: List<Signer>,
  newest: Int,
  sent_at: Moment?,
  history: List<VersionSummary>,
}

// Gives the newest version of each letter.
export query list(db: State) -> List<Listing> by anyone {
  claim if succeeds {
    every listing in result { listing.is_right(db) }
  }

  claim if succeeds {
    every id: Text {
      result.any(it => it.id == id) == (facts.is_up(db, id) and facts.newest_version(db, id) > 0)
    }
  }

  access.published(db).map(id => {
    number = db.newest_version(id)
    Contents { title, recipient, paragraphs } = access.version(db, id, number).contents
    signature_count = db.signatures.count_under((id, number))
    Listing { id, number, title, recipient, opening: paragraphs[0], signature_count }
  })
}

export query version(db: State, id: Text, number: Int) -> OpenLetter by anyone {
  claim if succeeds { facts.is_public(db, id, number) }

  // `State.rules` has versions numbered in turn, which leaves no gaps.
  spec has_no_gaps = every other in 1..=facts.newest_version(db, id) {
    db.versions.row((id, other)) is not none
  }

  claim if facts.is_public(db, id, number) and has_no_gaps { succeeds }

  claim if succeeds {
    db.versions.row((id, number)) is some(saved)
      and result.contents == saved.contents
      and result.frozen_at == saved.frozen_at
  }

  claim if succeeds {
    any listed: List<(Text, Signature)> {
      facts.is_signing_order(listed, db, id, number)
        and result.signers == listed.map(it => Signer { name: it.1.name, detail: it.1.detail })
    }
  }

  // No name is ever shown under words that its owner didn't sign. This goes straight to the rows,
  // so it would catch a slip in `is_signing_order`.
  claim if succeeds {
    every signer in result.signers {
      any user_id: Text {
        db.signatures.row((id, number, user_id)) is some(it) and it.name == signer.name
      }
    }
  }

  claim if succeeds {
    result.newest == facts.newest_version(db, id)
      and result.history.size == result.newest
      and every age, it in result.history {
        it.number == result.newest - age
          and it.signature_count == facts.signature_count(db, id, it.number)
      }
  }

  // Only the version that went out says that it was sent.
  claim if succeeds {
    result.sent_at
      == if number == facts.newest_version(db, id) { db.letters.row(id)?.sent_at } else { none }
  }

  frozen = access.version(db, id, number)
  newest = db.newest_version(id)
  newest_first = List.filled_by(newest, age => newest - age)
  OpenLetter {
    contents: frozen.contents,
    frozen_at: frozen.frozen_at,
    signers: access.signatures(db, id, number)
      .map(it => Signer { name: it.1.name, detail: it.1.detail }),
    newest,
    sent_at: if number == newest { db.letters.get(id)?.sent_at } else { none },
    history: newest_first.map(other => summary(db, id, other)),
  }
}

fn summary(db: State, id: Str, number: Int) -> VersionSummary {
  VersionSummary {
    number,
    frozen_at: access.version(db, id, number).frozen_at,
    signature_count: db.signatures.count_under((id, number)),
  }
}
