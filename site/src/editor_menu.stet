// What an editor can do to a letter as a whole.
import editing { Draft }
import icons { Icon }
import widgets/dialog
import widgets/menus
import ../../src/letters { Overview }
import ./letters_screen { HeadingFields }

pub view EditorMenu(letter: Overview) {
  var is_editing = false

  action mark_sent(number: Int) {
    skip if running

    detail = "Do this once you've delivered it. It then takes no more signatures."
    if await dialog.confirm(
      "Has version {number} gone out?",
      detail: detail,
      accept: "Mark as sent",
    ) {
      await Server.letters.mark_sent(letter.id, number)
    }
  }

  <menus.Menu>
    view label() { "Manage" <Icon name={icons.chevron_down}/> }
    if letter.sent_at is none {
      <menus.MenuItem on.click={@is_editing = true}>"Edit the title and note"</menus.MenuItem>
      if letter.newest is some(version) {
        <menus.MenuItem on.click={mark_sent(version.number)}>
          "Mark version {version.number} as sent"
        </menus.MenuItem>
      }
    } else {
      <menus.MenuItem on.click={Server.letters.reopen(letter.id)}>
        "Reopen the letter"
      </menus.MenuItem>
    }
  </menus.Menu>
  if @is_editing {
    <HeadingDialog letter={letter} on.close={@is_editing = false}/>
  }
}

view HeadingDialog(letter: Overview, on.close) {
  var draft = Draft.of(letter.heading)

  <dialog.AlertDialog aria-label="Title and note" on.close={on.close()}>
    <form
      edits={edit @draft}
      key={letter.id}
      on.submit={
        await Server.letters.edit_heading(letter.id, form)
        on.close()
      }
    >
      <hgroup>
        <h2>"Title and note"</h2>
        <p>"Versions that are already frozen stay as they are."</p>
      </hgroup>
      <HeadingFields heading={edit @draft}/>
      <footer>
        <button type="button" on.click={on.close()}>"Cancel"</button>
        <button class="primary">"Save"</button>
      </footer>
    </form>
  </dialog.AlertDialog>
}
