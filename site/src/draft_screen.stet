// Where every neighbor reads a letter's paragraphs and has their say.
import icons { Icon }
import ../../share/direction { isolated }
import ../../src/letters
import ../../src/paragraphs { Place, Proposal }
import ./letter_layout { LetterLayout }
import ./my_standing { MyStanding }
import ./proposal_card { ProposalCard }
import ./propose_dialog { ProposeDialog, RewordDialog }
import ./sharing { copy_link }
import ./tally { Tally }
import ./typed_text { Background }
import ./wordings { Together, together }

view DraftScreen(id: Text) at "/letters/{id}" in LetterLayout {
  live letter = await Server.letters.overview(id)
  live proposals = await Server.paragraphs.list(id)
  var is_proposing = false

  // The wording that the open form started from. It's kept here and not in that wording's card,
  // which is drawn afresh whenever the editor switches it.
  var rewording: Proposal? = none

  <div class="with-sidebar">
    <aside class="stack in-view">
      <div class="card"><Tally likely={@letter.likely} counted={@letter.counted}/></div>
      <MyStanding letter={@letter} proposals={@proposals}/>
      <button class="ghost" on.click={await copy_link("/letters/{id}")}>
        <Icon name={icons.link}/>"Copy a link for a neighbor"
      </button>
    </aside>
    <fieldset class="stack" disabled={@letter.sent_at is not none}>
      if not @letter.heading.background.is_blank() {
        <p class="editors-note">
          <strong>"{isolated(@letter.editor)}: "</strong>
          <Background words={@letter.heading.background}/>
        </p>
      }
      <div class="row">
        <h2>"In the draft"</h2>
        <button class="end" on.click={@is_proposing = true}>
          <Icon name={icons.plus}/>
          "Propose a paragraph"
        </button>
      </div>
      <Proposals letter_id={id} all={@proposals} place={:in_draft} on.reword={@rewording = value}>
        if @letter.is_editor and not @proposals.is_empty() {
          <a href="/letters/{id}/desk">"Switch paragraphs in at your desk"</a>
        } else {
          "There's nothing in the draft yet."
        }
      </Proposals>
      <h2 class="later">"Proposed, but not in the draft"</h2>
      <Proposals letter_id={id} all={@proposals} place={:left_out} on.reword={@rewording = value}>
        "Is something missing? Propose a paragraph."
      </Proposals>
      if @proposals.any(proposal => proposal.place == :set_aside) {
        <hgroup class="later">
          <h2>"Set aside"</h2>
          <p>
            "These can't go in the letter, so anyone who still insists on one isn't a likely signer, unless they insist on the draft's wording of it too."
          </p>
        </hgroup>
        <Proposals letter_id={id} all={@proposals} place={:set_aside}/>
      }
    </fieldset>
  </div>
  if @is_proposing {
    <ProposeDialog letter_id={id} on.close={@is_proposing = false}/>
  }
  if @rewording is some(source) {
    <RewordDialog letter_id={id} source={source} on.close={@rewording = none}/>
  }
}

// A paragraph goes where its leading wording does, but one that's set aside stands alone.
fn paragraphs_in(place: Place, all: [Proposal]) -> List<Together<Proposal>> {
  if place == :set_aside {
    return all
      .filter(it => it.place == place)
      .map(it => Together { paragraph: it.number, wordings: [it] })
  }

  offered = all.filter(it => it.place != :set_aside)
  together(offered, it => it.paragraph, it => it.place == :in_draft)
    .filter(it => it.lead().place == place)
}

// `children` is what to say if there are none.
view Proposals(
  letter_id: Text,
  all: [Proposal],
  place: Place,
  on.reword: Proposal,
  children: view(),
) {
  live shown = paragraphs_in(place, all)
  live scale = all.map(it => max(it.support.gained, it.support.lost)).max() else 0

  if @shown.is_empty() {
    <p class="empty">children()</p>
  } else {
    <ol class="paper" class.left-out={place != :in_draft}>
      for group in @shown {
        for proposal in group.wordings {
          <ProposalCard
            letter_id={letter_id}
            proposal={proposal}
            lead={group.lead()}
            has_others={
              place != :set_aside and all.count(it => it.paragraph == proposal.paragraph) > 1
            }
            scale={@scale}
            on.reword={on.reword(proposal)}
          />
        }
      }
    </ol>
  }
}
