// The editor's last look at a draft before it's public.
import calls
import router
import widgets/dialog
import ../../src/freezing { Preview }
import ./letter_sheet { LetterSheet }

pub view FreezeDialog(letter_id: Text, on.close) {
  live preview = Server.freezing.preview(letter_id)

  if @preview is some(preview) {
    <dialog.Dialog aria-label="Freeze a version" class="roomy" on.close={on.close()}>
      <FreezeForm letter_id={letter_id} preview={preview} on.close={on.close()}/>
    </dialog.Dialog>
  }
}

view FreezeForm(letter_id: Text, preview: Preview, on.close) {
  live decision = calls.deciding_on(preview)

  <form
    on.submit={
      number = await Server.freezing.freeze(letter_id, @decision.seen)
      router.push("/read/{letter_id}/{number}")
    }
  >
    <hgroup tabindex="-1" autofocus>
      <h2>"Freeze these words?"</h2>
      <p>"Anyone will be able to read them, and they can't be changed."</p>
    </hgroup>
    if preview.number > 1 {
      <p class="alert warning">
        "Version {preview.number} starts with no signatures. Version {preview.number - 1} keeps its own, and takes no more."
      </p>
    }
    <LetterSheet contents={preview.contents} dateline="Open letter · Version {preview.number}"/>
    <footer>
      <button type="button" on.click={on.close()}>"Not yet"</button>
      <button class="primary">"Freeze version {preview.number}"</button>
    </footer>
  </form>
}
