// Where a reader signs a version, or takes their name off it.
import icons { Icon }
import locale
import widgets/dialog
import ../../share/direction { isolated }
import ../../src/signing { Objection, Position }
import ./layout { Field }
import ./sign_in { SignInForm }

// `position` is none for a visitor.
pub view SignCard(id: Text, number: Int, is_open: Bool, position: Position?) {
  <div class="card stack">
    if position is some(mine) and mine.signed.has(number) {
      <h2 class="success"><Icon name={icons.circle_check}/>"You've signed version {number}"</h2>
      <p>"Your name is on these words only. If they change, it's up to you to sign again."</p>
      <button on.click={await withdraw(id, number, second_chance(is_open))}>
        "Take my name off"
      </button>
    } else if not is_open {
      <p>"This version takes no more signatures."</p>
    } else if position is some(mine) {
      <SignForm id={id} number={number} position={mine}/>
    } else {
      <VisitorInvitation/>
    }
  </div>
}

view SignForm(id: Text, number: Int, position: Position) {
  <form on.submit={await Server.signing.sign(id, number, position.name, form)}>
    <h2>"Add your name"</h2>
    if position.signed.last() is some(earlier) {
      <p>"You signed version {earlier}. That doesn't carry over to this one."</p>
    }
    if not position.objections.is_empty() { <Objections objections={position.objections}/> }
    if not position.unanswered.is_empty() {
      topics = position.unanswered.map(it => "“{isolated(it.topic)}”")
      <p class="alert warning">"You haven't answered {locale.list(topics)}."</p>
    }
    <p class="signature-line">{isolated(position.name)}</p>
    <Field label="Street or role (optional)" name="detail" placeholder="Elm Street"/>
    <button class="primary"><Icon name={icons.signature}/>"Sign version {number}"</button>
    <small>"Both will be public. You can take them off at any time."</small>
  </form>
}

view Objections(objections: [Objection]) {
  <div class="alert warning">
    <ul class="objections">
      for objection in objections {
        topic = isolated(objection.topic)
        <li>
          match objection.reason {
            :rejected => "It has “{topic}”, which you marked unacceptable."
            :missing => "It lacks “{topic}”, which you marked essential."
            :reworded => "“{topic}” is worded differently from what you marked essential."
          }
        </li>
      }
    </ul>
  </div>
}

// Signing in here brings them back to the same version.
view VisitorInvitation() {
  var is_signing_in = false

  <h2>"Do you live here too?"</h2>
  <p>"A name appears on this letter only when its owner signs it."</p>
  <button class="primary" on.click={@is_signing_in = true}>"Sign in to add your name"</button>
  if @is_signing_in {
    <dialog.AlertDialog aria-label="Welcome" on.close={@is_signing_in = false}>
      <SignInForm/>
      <footer><button on.click={@is_signing_in = false}>"Cancel"</button></footer>
    </dialog.AlertDialog>
  }
}

table second_chance(is_open: Bool) -> Str {
  true  => "You can sign it again later."
  false => "You won't be able to sign it again."
}

pub fn withdraw(id: Text, number: Int, detail: Text) {
  if await dialog.confirm(
    "Take your name off version {number}?",
    detail: detail,
    accept: "Take it off",
    is_destructive: true,
  ) {
    await Server.signing.withdraw(id, number)
  }
}
