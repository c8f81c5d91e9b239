// The letters that neighbors are writing, and the form that starts another.
import editing { Draft }
import icons { Icon }
import router
import widgets/dialog
import ../../share/direction { isolated }
import ../../src/letters { Heading, Overview }
import ./layout { Field, Layout }
import ./typed_text { LinkedTitle }

view LettersScreen() at "/letters" in Layout {
  live overviews = await Server.letters.list()
  var is_starting = false

  <title>"Drafts"</title>
  <main class="flow">
    <header>
      <hgroup>
        <h1>"Drafts"</h1>
        <p>"Visitors see a letter only once its editor has frozen a version."</p>
      </hgroup>
      <button class="primary" on.click={@is_starting = true}>
        <Icon name={icons.plus}/>"Start a letter"
      </button>
    </header>
    if @overviews.is_empty() {
      <div class="empty">
        <Icon name={icons.pencil_line}/>
        <h2>"Nobody has started a letter yet"</h2>
        <p>"Is there something that the town should hear? Start one, and send the link around."</p>
      </div>
    }
    <ul class="letter-cards">
      for letter in @overviews { <LetterCard letter={letter}/> }
    </ul>
  </main>
  if @is_starting { <StartDialog on.close={@is_starting = false}/> }
}

view LetterCard(letter: Overview) {
  <li class="card letter-card">
    <LinkedTitle title={letter.heading.title} href="/letters/{letter.id}"/>
    <p>"To {isolated(letter.heading.recipient)}"</p>
    <small class="editor">
      "Edited by {if letter.is_editor { "you" } else { isolated(letter.editor) }}"
    </small>
    <div class="row">
      if letter.is_taken_down {
        <span class="badge danger">"Taken down"</span>
      } else if letter.sent_at is none {
        <Progress letter={letter}/>
      } else {
        <span class="badge success">"Sent"</span>
      }
    </div>
  </li>
}

view Progress(letter: Overview) {
  if letter.newest is some(version) {
    if version.is_signed_by_me {
      <span class="badge success">"You signed version {version.number}"</span>
    } else {
      <span class="badge primary">"Version {version.number} is ready to sign"</span>
    }
  }
  if letter.counted > 0 {
    <span class="badge">"{letter.likely} of {letter.counted} would sign"</span>
  }
  if not letter.unanswered.is_empty() {
    <span class="badge warning">"{letter.unanswered.size} for you to answer"</span>
  }
}

view StartDialog(on.close) {
  var draft = Draft<Heading>.blank()

  <dialog.AlertDialog aria-label="New letter" on.close={on.close()}>
    <form
      edits={edit @draft}
      key={1}
      on.submit={
        id = await Server.letters.start(form)
        router.push("/letters/{id}")
      }
    >
      <hgroup>
        <h2>"New letter"</h2>
        <p>"You'll be its editor. Everyone proposes paragraphs, and you choose which go in."</p>
      </hgroup>
      <HeadingFields heading={edit @draft}/>
      <footer>
        <button type="button" on.click={on.close()}>"Cancel"</button>
        <button class="primary">"Start the letter"</button>
      </footer>
    </form>
  </dialog.AlertDialog>
}

pub view HeadingFields(edit heading: Draft<Heading>) {
  <Field
    label="Title"
    dir="auto"
    value={edit @heading.title}
    placeholder="Make Elm Street safe to cross"
    required
  />
  <Field
    label="Addressed to"
    value={edit @heading.recipient}
    placeholder="the Town Council"
    required
  />
  <div>
    <label>
      "Note for your neighbors (optional)"
      <textarea
        rows="3"
        dir="auto"
        value={edit @heading.background}
        placeholder="What prompted this, and when it should go out. This isn't part of the letter."
      ></textarea>
    </label>
  </div>
}
