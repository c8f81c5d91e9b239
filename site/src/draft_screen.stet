// Where every neighbor reads a letter's paragraphs and has their say.
import icons { Icon }
import ../../src/letters
import ../../src/paragraphs
import ./letter_layout { LetterLayout }
import ./proposal_card { ProposalCard }
import ./propose_dialog { ProposeDialog }

view DraftScreen(id: Text) at "/letters/{id}" in LetterLayout {
  live letter = await Server.letters.overview(id)
  live proposals = await Server.paragraphs.list(id)
  var is_proposing = false

  <div class="with-sidebar">
    <div class="stack">
      if not @letter.heading.background.is_blank() {
        <p class="editors-note">
          <strong>"{@letter.editor}: "</strong>{@letter.heading.background}
        </p>
      }
      <div class="row">
        <h2>"Proposed paragraphs"</h2>
        <button class="end" on.click={@is_proposing = true}>
          <Icon name={icons.plus}/>
          "Propose a paragraph"
        </button>
      </div>
      if @proposals.is_empty() {
        <p class="empty">"The page is still blank. Propose the first paragraph."</p>
      } else {
        <ol class="paper">
          for proposal in @proposals { <ProposalCard letter_id={id} proposal={proposal}/> }
        </ol>
      }
    </div>
  </div>
  if @is_proposing {
    <ProposeDialog letter_id={id} on.close={@is_proposing = false}/>
  }
}
