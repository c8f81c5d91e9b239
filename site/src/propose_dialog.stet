// The forms for a new paragraph, and for another wording of one.
import widgets/dialog
import widgets/toasts
import ../../share/label { label_of }
import ../../src/paragraphs { Proposal }
import ./layout { Field }

pub view ProposeDialog(letter_id: Text, on.close) {
  <dialog.AlertDialog aria-label="New paragraph" class="roomy" on.close={on.close()}>
    <form
      on.submit={
        number = await Server.paragraphs.propose(letter_id, form)
        toasts.show("Your paragraph is up as ¶{number}.", kind: :success)
        on.close()
      }
    >
      <hgroup>
        <h2>"New paragraph"</h2>
        <p>
          "Keep to one idea, so that neighbors can take it or leave it. Its words can't be changed afterward, since people will have marked them."
        </p>
      </hgroup>
      <Field label="Short label" name="topic" placeholder="Raised crosswalk" required/>
      <WordingField name="wording" required/>
      <footer>
        <button type="button" on.click={on.close()}>"Cancel"</button>
        <button class="primary">"Propose it"</button>
      </footer>
    </form>
  </dialog.AlertDialog>
}

pub view RewordDialog(letter_id: Text, source: Proposal, on.close) {
  <dialog.AlertDialog aria-label="Another wording" class="roomy" on.close={on.close()}>
    // allow(unchecked-edit): it adds a wording, and leaves the one that it starts from alone.
    <form
      key={source.number}
      on.submit={
        number = await Server.paragraphs.reword(letter_id, source.number, form)
        toasts.show("Your wording is up as ¶{number}.", kind: :success)
        on.close()
      }
    >
      <hgroup>
        <h2>"Another wording of {label_of(source.number, source.topic)}"</h2>
        <p>
          "The letter can have only one wording of a paragraph, so propose a new idea by itself. Yours starts with no marks, and can't be changed afterward."
        </p>
      </hgroup>
      <WordingField name="wording" value={source.wording} required/>
      <footer>
        <button type="button" on.click={on.close()}>"Cancel"</button>
        <button class="primary">"Propose it"</button>
      </footer>
    </form>
  </dialog.AlertDialog>
}

view WordingField(...textarea) {
  <div><label>"Paragraph" <textarea class="wording" dir="auto" ...></textarea></label></div>
}
