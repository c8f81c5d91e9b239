// Tells a neighbor whether they count as a likely signer, and if not, why.
import icons { Icon }
import widgets/dialog
import ../../share/label { label_of }
import ../../src/letters { Overview }
import ../../src/marks
import ../../src/paragraphs { Proposal }
import ../../src/stance { Obstacle }

pub view MyStanding(letter: Overview, proposals: [Proposal]) {
  <div class="card stack">
    match letter.my_standing {
      :not_counted => {
        <h2>"You aren't counted yet"</h2>
        <p>
          "Mark a paragraph " <b>"essential"</b> " if you wouldn't sign without it, or "
          <b>"unacceptable"</b> " if you couldn't sign with it."
        </p>
      }
      :likely => {
        <h2 class="success"><Icon name={icons.circle_check}/>"You count as a likely signer"</h2>
        <p>"That's only a forecast. Your name goes nowhere until you sign."</p>
      }
      :holding_out => {
        if proposals.all(it => it.my_obstacle is none | some(:awaited)) {
          <h2 class="warning"><Icon name={icons.hourglass}/>"You aren't a likely signer yet"</h2>
        } else {
          <h2 class="danger"><Icon name={icons.circle_slash}/>"You wouldn't sign this draft"</h2>
        }
        <Obstacles proposals={proposals}/>
      }
    }
    if letter.sent_at is none { <Unanswered letter={letter} proposals={proposals}/> }
    <small>
      "Only the editor sees which marks are yours. "
      "But every neighbor sees the counts change, and so may be able to guess. "
      if letter.my_standing != :not_counted {
        <button class="link" on.click={await stop_counting(letter.id)}>"Stop counting me"</button>
      }
    </small>
  </div>
}

view Obstacles(proposals: [Proposal]) {
  // The wordings that would do for one paragraph share a line.
  live lines = proposals
    .filter(it => it.my_obstacle is not none)
    .group_by(it => (it.paragraph, it.place == :in_draft))
    .values()

  <ul class="obstacles">
    for line in @lines key line[0].number {
      obstacle = line[0].my_obstacle else continue
      <li>
        {opening_words(obstacle)}
        for i, proposal in line {
          if i > 0 { " or " }
          <Link proposal={proposal}/>
          if proposal.place == :set_aside { " (set aside)" }
        }
      </li>
    }
  </ul>
}

table opening_words(obstacle: Obstacle) -> Str {
  :to_cut  => "It has "
  :to_add  => "It lacks "
  :to_swap => "It needs a swap to "
  :awaited => "It awaits your answer on "
}

view Unanswered(letter: Overview, proposals: [Proposal]) {
  live awaiting = proposals.filter(it => it.awaits_me and it.place != :set_aside)
  live rest = letter.unanswered.filter(number => not @awaiting.any(it => it.number == number))

  // One that's in the draft is already listed as an obstacle.
  live unlisted = @awaiting.filter(it => it.my_obstacle is none)

  if not @unlisted.is_empty() {
    <div class="awaiting">
      <p>"You insist on or reject another wording, so please answer:"</p>
      <ul>
        for proposal in @unlisted { <li><Link proposal={proposal}/></li> }
      </ul>
    </div>
  }

  first = @rest.first() else return

  <div class="row">
    <a href="#paragraph-{first}">
      "{@rest.size}{if @awaiting.is_empty() { "" } else { " more" }} not answered"
    </a>
    <button class="end small" on.click={await Server.marks.accept_rest(letter.id, @rest)}>
      "The rest are fine"
    </button>
  </div>
}

view Link(proposal: Proposal) {
  <a href="#paragraph-{proposal.number}">{label_of(proposal.number, proposal.topic)}</a>
}

fn stop_counting(letter_id: Text) {
  detail = "This clears your marks on this letter. Anything that you've signed stays signed."
  if await dialog.confirm("Leave the count?", detail: detail, accept: "Clear my marks") {
    await Server.marks.clear(letter_id)
  }
}
