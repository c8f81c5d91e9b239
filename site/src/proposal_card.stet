// One paragraph, as a neighbor sees it.
import ../../src/paragraphs { Proposal }
import ./mark_buttons { MarkButtons }

pub view ProposalCard(letter_id: Text, proposal: Proposal) {
  <li class="proposal" id="paragraph-{proposal.number}">
    <div class="row">
      <h3 id="topic-{proposal.number}">"¶{proposal.number} {proposal.topic}"</h3>
      <small class="author">"by {proposal.author}"</small>
      if proposal.my_mark is none { <span class="badge warning">"Not answered"</span> }
    </div>
    <p class="wording">{proposal.wording}</p>
    <MarkButtons letter_id={letter_id} proposal={proposal}/>
  </li>
}
