// What's different between two versions, for someone who is deciding whether to sign again.
import extra/diff_view
import extra/prose_diff
import widgets/dialog
import ../../share/direction { direction_of, without_controls }
import ../../src/freezing { Contents }
import ../../src/published

pub view ChangesDialog(id: Text, since: Int, contents: Contents, on.close) {
  live earlier = Server.published.version(id, since)

  <dialog.Dialog aria-label="Changes" class="roomy" on.close={on.close()}>
    <div class="stack">
      <div class="row">
        <h2>"Changes since version {since}"</h2>
        <button class="end" on.click={on.close()}>"Close"</button>
      </div>
      if @earlier is some(earlier) {
        <diff_view.ProseRows
          class="wording"
          rows={compared(earlier.contents, contents)}
          whole_text={true}
        />
      }
    </div>
  </dialog.Dialog>
}

// Each line is compared by itself, but runs the way that the whole of its wording does.
data Line { words: prose_diff.Paragraph, is_from_right: Bool }

fn lines_of(contents: Contents) -> List<Line> {
  parts = [contents.title, "To {without_controls(contents.recipient)},"] + contents.paragraphs
  parts.flat_map(part => {
    is_from_right = direction_of(part) == "rtl"
    prose_diff.from_text(part).map(words => Line { words, is_from_right })
  })
}

// diff_view takes a row's direction from its first letter, even if that's struck out. So each row
// begins with an invisible one that runs the right way.
fn compared(earlier: Contents, later: Contents) -> List<prose_diff.Row> {
  (before, after) = (lines_of(earlier), lines_of(later))
  var rows = prose_diff.compare(before.map(it => it.words), after.map(it => it.words))
  for edit row in rows {
    line = if row.new_index is some(at) {
      after[at]
    } else {
      before[row.old_index else panic("a row is in one of the versions")]
    }

    mark = if line.is_from_right { "\u{200f}" } else { "\u{200e}" }
    row.pieces.insert(0, prose_diff.Piece { change: :same, text: mark })
  }

  rows
}
