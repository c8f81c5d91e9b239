// What goes around each screen of a letter that's being written.
import ../../src/letters
import ./layout { Layout }

pub view LetterLayout(id: Text, children: view()) at "/letters/{id}" in Layout {
  live letter = await Server.letters.overview(id)

  <title>{@letter.heading.title}</title>
  <main class="flow">
    <header>
      <hgroup>
        <h1>{@letter.heading.title}</h1>
        <p>
          "To {@letter.heading.recipient} · "
          "Edited by {if @letter.is_editor { "you" } else { @letter.editor }}"
        </p>
      </hgroup>
    </header>
    children()
  </main>
}
