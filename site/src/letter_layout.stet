// What goes around each screen of a letter that's being written.
import router
import ../../src/letters
import ./layout { Layout }

pub view LetterLayout(id: Text, children: view()) at "/letters/{id}" in Layout {
  live letter = await Server.letters.overview(id)
  live screen = router.segments().get(2) else ""

  <title>{@letter.heading.title}</title>
  <main class="flow">
    <header>
      <hgroup>
        <h1>{@letter.heading.title}</h1>
        <p>
          "To {@letter.heading.recipient} · "
          "Edited by {if @letter.is_editor { "you" } else { @letter.editor }}"
        </p>
      </hgroup>
    </header>
    <nav class="screens" aria-label="This letter">
      <a href="/letters/{id}" aria-current={if @screen == "" { "page" }}>
        "Read and mark"
      </a>
      if @letter.is_editor {
        <a href="/letters/{id}/desk" aria-current={if @screen == "desk" { "page" }}>
          "Editor's desk"
        </a>
      }
    </nav>
    children()
  </main>
}
