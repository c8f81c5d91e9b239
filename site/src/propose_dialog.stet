// The form for a new paragraph.
import widgets/dialog
import widgets/toasts
import ../../src/paragraphs
import ./layout { Field }

// `wording` is the text to start from.
pub view ProposeDialog(letter_id: Text, wording: Str, on.close) {
  <dialog.AlertDialog aria-label="New paragraph" class="roomy" on.close={on.close()}>
    // allow(unchecked-edit): it adds a paragraph, and leaves the one that it starts from alone.
    <form
      on.submit={
        number = await Server.paragraphs.propose(letter_id, form)
        toasts.show("Your paragraph is up as ¶{number}.", kind: :success)
        on.close()
      }
    >
      <hgroup>
        <h2>"New paragraph"</h2>
        <p>
          "Keep to one idea, so that neighbors can take it or leave it. Its words can't be changed afterward, since people will have marked them."
        </p>
      </hgroup>
      <Field label="Short label" name="topic" placeholder="Raised crosswalk" required/>
      <div>
        <label>
          "Paragraph" <textarea class="wording" name="wording" value={wording} required></textarea>
        </label>
      </div>
      <footer>
        <button type="button" on.click={on.close()}>"Cancel"</button>
        <button class="primary">"Propose it"</button>
      </footer>
    </form>
  </dialog.AlertDialog>
}
