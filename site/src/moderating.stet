// The controls for dealing with an abusive letter or a false name.
import widgets/dialog
import ../../share/direction { isolated }
import ../../src/letters { Overview }
import ../../src/moderation { Strikable }

pub view TakeDownButton(letter: Overview) {
  if letter.is_taken_down {
    <button on.click={await Server.moderation.set_taken_down(letter.id, false)}>
      "Put it back up"
    </button>
  } else {
    <button class="ghost" on.click={await take_down(letter.id)}>"Take down"</button>
  }
}

fn take_down(id: Text) {
  detail = "Its draft and every version will be hidden until staff put it back up."
  if await dialog.confirm("Take this letter down?", detail: detail, accept: "Take it down") {
    await Server.moderation.set_taken_down(id, true)
  }
}

pub view StrikeButton(id: Text, number: Int) {
  var is_open = false

  <button class="link" on.click={@is_open = true}>"Remove a false name"</button>
  if @is_open {
    <StrikeDialog id={id} number={number} on.close={@is_open = false}/>
  }
}

view StrikeDialog(id: Text, number: Int, on.close) {
  live signatures = Server.moderation.signatures(id, number)

  <dialog.Dialog aria-label="Names" on.close={on.close()}>
    <div class="row">
      <h2>"Names on version {number}"</h2>
      <button class="end" on.click={on.close()}>"Done"</button>
    </div>
    <ul class="list">
      for signature in @signatures else [] {
        <li>
          <div>{isolated(signature.name)}<small>{isolated(signature.detail)}</small></div>
          <button
            aria-label="Remove {signature.name}"
            on.click={await strike(id, number, signature)}
          >
            "Remove"
          </button>
        </li>
      }
    </ul>
  </dialog.Dialog>
}

fn strike(id: Text, number: Int, signature: Strikable) {
  detail = "You can't undo this, since only they can sign."
  if await dialog.confirm(
    "Remove “{isolated(signature.name)}”?",
    detail: detail,
    accept: "Remove the name",
    is_destructive: true,
  ) {
    await Server.moderation.strike(id, number, signature.signer_id)
  }
}
