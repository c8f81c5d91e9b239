// What goes around each screen of a letter that's being written.
import icons { Icon }
import router
import ../../share/direction { isolated }
import ../../src/letters { NewestVersion }
import ./editor_menu { EditorMenu }
import ./layout { Layout }
import ./moderating { TakeDownButton }
import ./typed_text { Title }

pub view LetterLayout(id: Text, children: view()) at "/letters/{id}" in Layout {
  live letter = await Server.letters.overview(id)

  <title>{@letter.heading.title}</title>
  <main class="flow">
    <header>
      <hgroup>
        <Title class="title" title={@letter.heading.title}/>
        <p>
          "To {isolated(@letter.heading.recipient)} · "
          "Edited by {if @letter.is_editor { "you" } else { isolated(@letter.editor) }}"
        </p>
      </hgroup>
      <div class="row">
        if @letter.newest is some(version) {
          <VersionLink id={id} version={version} is_sent={@letter.sent_at is not none}/>
        }
        if @letter.is_editor { <EditorMenu letter={@letter}/> }
        if @letter.may_take_down { <TakeDownButton letter={@letter}/> }
      </div>
    </header>
    if @letter.is_taken_down {
      <p class="alert danger">"This letter has been taken down. Only staff can see it."</p>
    }
    if @letter.sent_at is not none {
      <p class="alert success">"This letter has been sent, so its draft and marks are closed."</p>
    }
    if @letter.is_editor { <EditorScreens id={id}/> }
    children()
  </main>
}

view EditorScreens(id: Text) {
  live screen = router.segments().get(2) else ""

  <nav class="screens" aria-label="This letter">
    <a href="/letters/{id}" aria-current={if @screen == "" { "page" }}>
      "Read and mark"
    </a>
    <a href="/letters/{id}/desk" aria-current={if @screen == "desk" { "page" }}>
      "Editor's desk"
    </a>
    <a href="/letters/{id}/neighbors" aria-current={if @screen == "neighbors" { "page" }}>
      "Who stands where"
    </a>
  </nav>
}

view VersionLink(id: Text, version: NewestVersion, is_sent: Bool) {
  live may_sign = not version.is_signed_by_me and not is_sent

  <div class="row version-link">
    <small>
      {version.signature_count.with_noun("signature", "signatures")}
      if version.is_signed_by_me { ", including yours" }
    </small>
    <a class="button" class.primary={@may_sign} href="/read/{id}/{version.number}">
      <Icon name={icons.signature}/>
      if @may_sign {
        "Read and sign version {version.number}"
      } else {
        "Read version {version.number}"
      }
    </a>
  </div>
}
