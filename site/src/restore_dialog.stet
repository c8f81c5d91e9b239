// Picking a version to put the draft back to, and seeing first who that would gain and lose.
import calls
import icons { Icon }
import widgets/dialog
import widgets/menus
import ../../src/restoring { Outlook }
import ./tally { Movers }

pub view RestoreMenu(newest: Int, on.pick: Int) {
  <menus.Menu>
    view label() { <Icon name={icons.undo_2}/> "Put the draft back" }
    for number in reverse 1..=newest {
      <menus.MenuItem on.click={on.pick(number)}>"To version {number}"</menus.MenuItem>
    }
  </menus.Menu>
}

pub view RestoreDialog(letter_id: Text, number: Int, on.close) {
  live outlook = Server.restoring.outlook(letter_id, number)

  if @outlook is none and @outlook.failure is none { return }

  <dialog.Dialog aria-label="Put the draft back" on.close={on.close()}>
    if @outlook.failure is some(refusal) {
      <Notice title="The draft can't be put back" on.close={on.close()}>{refusal.message}</Notice>
    } else if @outlook is some(outlook) {
      if outlook.already_matches {
        <Notice title="The draft already matches version {number}" on.close={on.close()}>
          "It has just that version's wordings, in the same order."
        </Notice>
      } else {
        <RestoreForm letter_id={letter_id} outlook={outlook} on.close={on.close()}/>
      }
    }
  </dialog.Dialog>
}

view RestoreForm(letter_id: Text, outlook: Outlook, on.close) {
  live decision = calls.deciding_on(outlook)

  <form
    on.submit={
      await Server.restoring.restore(letter_id, @decision.seen)
      await on.close()
    }
  >
    <hgroup tabindex="-1" autofocus>
      <h2>"Put the draft back to version {outlook.number}?"</h2>
      <p>
        "Its wordings go in, in its order, and all others go out. "
        "The title, recipient and note stay as they are, and nothing is frozen."
      </p>
    </hgroup>
    <div class="card stack outlook">
      <p><strong>"{outlook.likely} would likely sign"</strong>", by today's marks."</p>
      <Movers gained={outlook.gained} lost={outlook.lost}/>
    </div>
    <footer>
      <button type="button" on.click={on.close()}>"Cancel"</button>
      <button class="primary">"Put it back"</button>
    </footer>
  </form>
}

view Notice(title: Str, children: view(), on.close) {
  <form on.submit={on.close()}>
    <hgroup><h2>{title}</h2><p>children()</p></hgroup>
    <footer><button>"Close"</button></footer>
  </form>
}
