// One paragraph, as a neighbor sees it.
import ../../src/paragraphs { Proposal }
import ./mark_buttons { MarkButtons }
import ./tally { SwingBar }

pub view ProposalCard(letter_id: Text, proposal: Proposal, scale: Int) {
  support = proposal.support

  <li class="proposal" id="paragraph-{proposal.number}">
    <div class="row">
      <h3 id="topic-{proposal.number}">"¶{proposal.number} {proposal.topic}"</h3>
      <small class="author">"by {proposal.author}"</small>
      if proposal.my_mark is none { <span class="badge warning">"Not answered"</span> }
      <small class="end counts">
        "Essential to {support.essential} · Unacceptable to {support.unacceptable}"
      </small>
    </div>
    <p class="wording">{proposal.wording}</p>
    <div class="row">
      <MarkButtons letter_id={letter_id} proposal={proposal}/>
      <div class="end forecast">
        <small>
          if proposal.is_in_draft { "Signers if cut" } else { "Signers if added" }
        </small>
        <SwingBar gained={support.gained} lost={support.lost} scale={scale}/>
      </div>
    </div>
  </li>
}
