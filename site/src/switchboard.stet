// A switch for each paragraph, beside who it would gain and lose.
import extra/sortable { Sortable }
import ../../share/order { moved }
import ../../src/desk { Switch }
import ./tally { Movers, SwingBar }

pub view Switchboard(letter_id: Text, switches: List<Switch>) {
  live scale = switches.map(it => max(it.gained.size, it.lost.size)).max() else 0

  // A move that's still being saved is drawn too, so that the row stays where it was dropped.
  live in_order = {
    var order = switches.map(it => it.number)
    for call in Server.desk.move.pending {
      if call.args.id == letter_id { order = moved(order, call.args.number, call.args.before) }
    }

    switches.sorted_by(it => order.find(it.number) else order.size)
  }

  <Sortable
    label="Paragraphs"
    items={@in_order}
    id={it => it.number}
    name={it => it.topic}
    by_handle_only={true}
    on.move={Server.desk.move(letter_id, value.id, value.before)}
  >
    view row(paragraph) {
      <SwitchRow letter_id={letter_id} paragraph={paragraph} scale={@scale}/>
    }
  </Sortable>
}

view SwitchRow(letter_id: Text, paragraph: Switch, scale: Int) {
  live saving = Server.desk.switch.pending.last_where(call => {
    call.args.id == letter_id and call.args.number == paragraph.number
  })

  live is_on = @saving?.args.is_in_draft else paragraph.is_in_draft

  <div class="switch-row" class.left-out={not @is_on}>
    <label>
      <input
        type="checkbox"
        role="switch"
        checked={@is_on}
        on.change={Server.desk.switch(letter_id, paragraph.number, checked)}
      />
      "¶{paragraph.number} {paragraph.topic}"
    </label>
    <p class="wording">{paragraph.wording}</p>
    <small class="counts">
      "Essential to {paragraph.essential_to} · Unacceptable to {paragraph.unacceptable_to}"
    </small>
    <Outcome paragraph={paragraph} scale={scale}/>
  </div>
}

view Outcome(paragraph: Switch, scale: Int) {
  Switch { gained, lost, is_in_draft, .. } = paragraph

  <div class="outcome">
    <small>
      if is_in_draft { "If you cut it" } else { "If you add it" }
    </small>
    <SwingBar gained={gained.size} lost={lost.size} scale={scale}/>
    <Movers gained={gained} lost={lost}/>
  </div>
}
