// The frozen versions, which anyone may read.
import ./access
import ./freezing { Contents }
import ./state { State }

pub data Listing { key id: Text, number: Int, title: Text, recipient: Text, opening: Text }

pub data VersionSummary { key number: Int, frozen_at: Moment }

// `history` has every version of the letter, newest first.
pub data OpenLetter {
  contents: Contents,
  frozen_at: Moment,
  newest: Int,
  history: List<VersionSummary>,
}

// Gives the newest version of each letter.
export query list(db: State) -> List<Listing> by anyone {
  access.published(db).map(id => {
    number = db.newest_version(id)
    Contents { title, recipient, paragraphs } = access.version(db, id, number).contents
    Listing { id, number, title, recipient, opening: paragraphs[0] }
  })
}

export query version(db: State, id: Text, number: Int) -> OpenLetter by anyone {
  frozen = access.version(db, id, number)
  newest = db.newest_version(id)
  OpenLetter {
    contents: frozen.contents,
    frozen_at: frozen.frozen_at,
    newest,
    history: List.filled_by(newest, age => summary(db, id, newest - age)),
  }
}

fn summary(db: State, id: Str, number: Int) -> VersionSummary {
  VersionSummary { number, frozen_at: access.version(db, id, number).frozen_at }
}
