// One wording of a paragraph, as a neighbor sees it.
import icons { Icon }
import widgets/menus
import ../../share/direction { isolated }
import ../../share/label { label_of }
import ../../src/paragraphs { Place, Proposal }
import ./mark_buttons { MarkButtons }
import ./tally { MarkCounts, SwingBar }
import ./wordings { WordingInGroup }

// `lead` is the wording that its paragraph is shown under, which may be this one.
pub view ProposalCard(
  letter_id: Text,
  proposal: Proposal,
  lead: Proposal,
  has_others: Bool,
  scale: Int,
  on.reword,
) {
  support = proposal.support
  leads = proposal.number == lead.number

  <li class="proposal" class.other={not leads} id="paragraph-{proposal.number}">
    <div class="row">
      <h3 id="topic-{proposal.number}">{label_of(proposal.number, proposal.topic)}</h3>
      <small class="author">"by {isolated(proposal.author)}"</small>
      if not leads {
        <span class="badge">
          if lead.place == :in_draft { "Not in the draft" } else { "Other wording" }
        </span>
      }
      if proposal.awaits_me and proposal.place != :set_aside {
        <span class="badge danger">"Awaits your answer"</span>
      } else if proposal.my_mark is none {
        <span class="badge warning">"Not answered"</span>
      }
      <MarkCounts
        class="end counts"
        essential={support.essential}
        unacceptable={support.unacceptable}
      />
      <ProposalMenu letter_id={letter_id} proposal={proposal} on.reword={on.reword()}/>
    </div>
    <WordingInGroup wording={proposal.wording} lead={lead.wording} leads={leads}/>
    <div class="row">
      <MarkButtons letter_id={letter_id} proposal={proposal}/>
      if proposal.place != :set_aside {
        <div class="end forecast">
          <small>{forecast_label(proposal.place, lead.place)}</small>
          <SwingBar gained={support.gained} lost={support.lost} scale={scale}/>
        </div>
      }
    </div>
    if leads and has_others {
      <small class="any-will-do">
        "If you mark several wordings of this paragraph essential, any one of those will do."
      </small>
    }
  </li>
}

table forecast_label(place: Place, lead: Place) -> Str {
  :in_draft | _         => "Signers if cut"
  _         | :in_draft => "Signers if swapped in"
  _         | _         => "Signers if added"
}

view ProposalMenu(letter_id: Text, proposal: Proposal, on.reword) {
  if proposal.place == :set_aside and not proposal.may_bring_back { return }

  <menus.Menu
    class="ghost icon small more"
    aria-label="More for ¶{proposal.number} {proposal.topic}"
  >
    view label() { <Icon name={icons.ellipsis}/> }
    if proposal.place != :set_aside {
      <menus.MenuItem on.click={on.reword()}>"Propose other wording"</menus.MenuItem>
    }
    if proposal.may_set_aside and proposal.place == :left_out {
      <menus.MenuItem on.click={Server.paragraphs.set_aside(letter_id, proposal.number)}>
        "Set it aside"
      </menus.MenuItem>
    }
    if proposal.may_bring_back {
      <menus.MenuItem on.click={Server.paragraphs.bring_back(letter_id, proposal.number)}>
        "Bring it back"
      </menus.MenuItem>
    }
  </menus.Menu>
}
