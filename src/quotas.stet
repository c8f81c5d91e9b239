// Anyone can join, and nothing is ever deleted. So these limit what one account can make the server
// keep, and everyone else load.
import calls

pub const letters_per_account = 50
pub const versions_per_letter = 50

// Every neighbor is asked to read every wording, so a letter can't have very many.
pub const wordings_on_offer = 60

// These are for one letter, and include wordings that were set aside.
pub const proposals_per_neighbor = 20
pub const proposals_per_editor = 200

// Changes are made one at a time, so working through a long list would keep everyone else waiting.
pub fn check_wording_count(count: Int) {
  if count > wordings_on_offer { fail calls.invalid("No letter has that many paragraphs.") }
}
