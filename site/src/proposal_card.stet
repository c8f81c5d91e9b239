// One paragraph, as a neighbor sees it.
import icons { Icon }
import widgets/menus
import ../../src/paragraphs { Proposal }
import ./mark_buttons { MarkButtons }
import ./tally { SwingBar }

pub view ProposalCard(letter_id: Text, proposal: Proposal, scale: Int, on.reword) {
  support = proposal.support

  <li class="proposal" id="paragraph-{proposal.number}">
    <div class="row">
      <h3 id="topic-{proposal.number}">"¶{proposal.number} {proposal.topic}"</h3>
      <small class="author">"by {proposal.author}"</small>
      if proposal.my_mark is none { <span class="badge warning">"Not answered"</span> }
      <small class="end counts">
        "Essential to {support.essential} · Unacceptable to {support.unacceptable}"
      </small>
      <ProposalMenu letter_id={letter_id} proposal={proposal} on.reword={on.reword()}/>
    </div>
    <p class="wording">{proposal.wording}</p>
    <div class="row">
      <MarkButtons letter_id={letter_id} proposal={proposal}/>
      if proposal.place != :set_aside {
        <div class="end forecast">
          <small>
            if proposal.place == :in_draft { "Signers if cut" } else { "Signers if added" }
          </small>
          <SwingBar gained={support.gained} lost={support.lost} scale={scale}/>
        </div>
      }
    </div>
  </li>
}

view ProposalMenu(letter_id: Text, proposal: Proposal, on.reword) {
  if proposal.place == :set_aside and not proposal.may_bring_back { return }

  <menus.Menu class="ghost icon small more" aria-label="More for ¶{proposal.number} {proposal.topic}">
    view label() { <Icon name={icons.ellipsis}/> }
    if proposal.place != :set_aside {
      <menus.MenuItem on.click={on.reword()}>"Propose other wording"</menus.MenuItem>
    }
    if proposal.may_set_aside and proposal.place == :left_out {
      <menus.MenuItem on.click={Server.paragraphs.set_aside(letter_id, proposal.number)}>
        "Set it aside"
      </menus.MenuItem>
    }
    if proposal.may_bring_back {
      <menus.MenuItem on.click={Server.paragraphs.bring_back(letter_id, proposal.number)}>
        "Bring it back"
      </menus.MenuItem>
    }
  </menus.Menu>
}
