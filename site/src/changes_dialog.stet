// What's different between two versions, for someone who is deciding whether to sign again.
import extra/diff_view
import extra/prose_diff
import widgets/dialog
import ../../src/freezing { Contents }
import ../../src/published

pub view ChangesDialog(id: Text, since: Int, contents: Contents, on.close) {
  live earlier = Server.published.version(id, since)

  <dialog.Dialog aria-label="Changes" class="roomy" on.close={on.close()}>
    <div class="stack">
      <div class="row">
        <h2>"Changes since version {since}"</h2>
        <button class="end" on.click={on.close()}>"Close"</button>
      </div>
      if @earlier is some(earlier) {
        <diff_view.Prose
          class="wording"
          before={prose(earlier.contents)}
          after={prose(contents)}
          whole_text={true}
        />
      }
    </div>
  </dialog.Dialog>
}

fn prose(contents: Contents) -> List<prose_diff.Paragraph> {
  body = contents.paragraphs.join("\n")
  prose_diff.from_text("{contents.title}\nTo {contents.recipient},\n{body}")
}
