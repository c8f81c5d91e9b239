// A user's own account.
import editing { Draft }
import widgets/toasts
import ../../src/account { UserName }
import ./hidden_signatures { HiddenSignatures }
import ./layout { Field, NarrowLayout }

view AccountScreen() at "/account" in NarrowLayout {
  live is_staff = await Server.account.is_staff()
  live name = await Server.account.my_name()
  var is_changed = false

  <title>"Your account"</title>
  <nav class="row">
    <a href="/letters">"Back"</a>
    if @is_staff { <a href="/people">"People"</a> }
  </nav>
  <h1>"Your account"</h1>
  <HiddenSignatures/>
  if @name is some(name) { <NameForm name={name}/> }
  <form
    class="card"
    on.submit={
      @is_changed = false
      await Server.account.change_password(form)
      form.reset()
      @is_changed = true
    }
  >
    <Field
      label="Current password"
      name="old_password"
      type="password"
      required
      autocomplete="current-password"
    />
    <Field
      label="New password"
      name="new_password"
      type="password"
      required
      autocomplete="new-password"
    />
    <button class="primary">"Change password"</button>
    <p role="status">
      if @is_changed { "Your password has been changed." }
    </p>
  </form>
}

view NameForm(name: UserName) {
  var draft = Draft.of(name)

  <form
    class="card"
    edits={edit @draft}
    key={1}
    on.submit={
      await Server.account.rename(form)
      toasts.show("Your name is saved.", kind: :success)
    }
  >
    <Field label="The name you sign with" value={edit @draft} required autocomplete="name"/>
    <small>"Letters that you've already signed keep the name that you used then."</small>
    <button>"Save name"</button>
  </form>
}
