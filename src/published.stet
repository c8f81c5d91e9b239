// The frozen versions, which anyone may read.
import ./access
import ./freezing { Contents }
import ./state { State }

pub data Listing {
  key id: Text,
  number: Int,
  title: Text,
  recipient: Text,
  opening: Text,
  signature_count: Int,
}

pub data VersionSummary { key number: Int, frozen_at: Moment, signature_count: Int }
pub data Signer { name: Text, detail: Text }

// `history` has every version of the letter, newest first.
pub data OpenLetter {
  contents: Contents,
  frozen_at: Moment,
  signers: List<Signer>,
  newest: Int,
  sent_at: Moment?,
  history: List<VersionSummary>,
}

// Gives the newest version of each letter.
export query list(db: State) -> List<Listing> by anyone {
  access.published(db).map(id => {
    number = db.newest_version(id)
    Contents { title, recipient, paragraphs } = access.version(db, id, number).contents
    signature_count = db.signatures.count_under((id, number))
    Listing { id, number, title, recipient, opening: paragraphs[0], signature_count }
  })
}

export query version(db: State, id: Text, number: Int) -> OpenLetter by anyone {
  frozen = access.version(db, id, number)
  newest = db.newest_version(id)
  OpenLetter {
    contents: frozen.contents,
    frozen_at: frozen.frozen_at,
    signers: access.signatures(db, id, number)
      .map(it => Signer { name: it.name, detail: it.detail }),
    newest,
    sent_at: if number == newest { db.letters.get(id)?.sent_at } else { none },
    history: List.filled_by(newest, age => summary(db, id, newest - age)),
  }
}

fn summary(db: State, id: Str, number: Int) -> VersionSummary {
  VersionSummary {
    number,
    frozen_at: access.version(db, id, number).frozen_at,
    signature_count: db.signatures.count_under((id, number)),
  }
}
