// One paragraph, as a neighbor sees it.
import ../../src/paragraphs { Proposal }

pub view ProposalCard(proposal: Proposal) {
  <li class="proposal" id="paragraph-{proposal.number}">
    <div class="row">
      <h3>"¶{proposal.number} {proposal.topic}"</h3>
      <small class="author">"by {proposal.author}"</small>
    </div>
    <p class="wording">{proposal.wording}</p>
  </li>
}
