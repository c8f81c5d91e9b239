// What the screens share.
import avatar { Avatar }
import icons { Icon }
import router
import widgets/dialog
import widgets/toasts
import ../../src/account
import ./sign_in { SignInAgain }

// Goes around every screen.
pub view Layout(children: view()) {
  live name = await Server.account.my_name()

  // Keeps every count and list up to date with what the other neighbors do.
  task live { await Server.follow_changes() }

  <title>"A Letter We Can Sign"</title>
  if Server.session_ended { <SignInAgain/> }

  // An invisible screen keeps its typing and its scroll position.
  <div class="shell" class.signed-out={Server.session_ended}>
    <TopBar name={@name}/>
    children()
  </div>
  <dialog.ConfirmDialog/>
  <toasts.ToastList/>

  // The last title wins, and the screen's may be private.
  if Server.session_ended { <title>"Sign in again"</title> }
}

// For a screen that's mostly one form.
pub view NarrowLayout(children: view()) in Layout { <main class="flow narrow">children()</main> }

view TopBar(name: Text?) {
  live area = router.segments().first() else "read"

  <header>
    <a class="brand" href="/"><Icon name={icons.signature}/>"A Letter We Can Sign"</a>
    <nav aria-label="Main">
      <a href="/" aria-current={if @area == "read" { "page" }}>
        <Icon name={icons.mail_open}/>
        "Open letters"
      </a>
      <a href="/letters" aria-current={if @area == "letters" { "page" }}>
        <Icon name={icons.pencil_line}/>
        "Drafts"
      </a>
    </nav>
    <div class="row">
      if name is some(own_name) {
        <a href="/account" aria-label="Your account"><Avatar name={own_name}/></a>
        <button class="ghost small" on.click={Server.sign_out("/")}>"Sign out"</button>
      } else {
        <a class="button small" href="/letters">"Join or sign in"</a>
      }
    </div>
  </header>
}

// An input and its label. If what's typed is refused, Stet puts the reason after the label, inside
// the div.
pub view Field(label: Str, ...input) {<div><label>{label} <input .../></label></div>}
