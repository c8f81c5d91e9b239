// The three answers that a neighbor can give to a wording.
import icons { Icon }
import ../../src/marks
import ../../src/paragraphs { Proposal }
import ../../src/stance { Mark }

pub view MarkButtons(letter_id: Text, proposal: Proposal) {
  // A mark that's still being saved shows as chosen.
  live saving = Server.marks.set.pending.last_where(call => {
    call.args.id == letter_id and call.args.number == proposal.number
  })

  live chosen = if @saving is some(call) { some(call.args.mark) } else { proposal.my_mark }

  <div class="marks">
    for mark in Mark.all {
      <button
        class={mark.name}
        aria-pressed={@chosen == mark}
        aria-describedby="topic-{proposal.number}"
        on.click={Server.marks.set(letter_id, proposal.number, mark)}
      >
        match mark {
          :essential => { <Icon name={icons.star}/> "Essential" }
          :fine => { <Icon name={icons.check}/> "Fine either way" }
          :unacceptable => { <Icon name={icons.ban}/> "Unacceptable" }
        }
      </button>
    }
  </div>
}
