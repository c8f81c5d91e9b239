// A switch for each wording, beside who it would gain and lose.
import locale
import extra/sortable { Sortable }
import ../../share/direction { isolated }
import ../../share/label { label_of }
import ../../share/order { moved }
import ../../src/desk { Switch }
import ./tally { MarkCounts, Movers, SwingBar }
import ./wordings { Together, WordingInGroup, together }

pub view Switchboard(letter_id: Text, switches: List<Switch>) {
  live scale = switches.map(it => max(it.gained.size, it.lost.size)).max() else 0

  // A move that's still being saved is drawn too, so that the row stays where it was dropped.
  live in_order = {
    paragraphs = together(switches, it => it.paragraph, it => it.is_in_draft)
    var order = paragraphs.map(it => it.paragraph)
    for call in Server.desk.move.pending {
      if call.args.id == letter_id { order = moved(order, call.args.number, call.args.before) }
    }

    paragraphs.sorted_by(it => order.find(it.paragraph) else order.size)
  }

  <Sortable
    label="Paragraphs"
    items={@in_order}
    id={it => it.paragraph}
    name={it => isolated(it.lead().topic)}
    by_handle_only={true}
    on.move={Server.desk.move(letter_id, value.id, value.before)}
  >
    view row(group) {
      <div class="wordings">
        for wording in group.wordings {
          <SwitchRow letter_id={letter_id} row={wording} group={group} scale={@scale}/>
        }
      </div>
    }
  </Sortable>
}

view SwitchRow(letter_id: Text, row: Switch, group: Together<Switch>, scale: Int) {
  // Switching another wording in switches this one out.
  live saving = Server.desk.switch.pending.last_where(call => {
    adds_kin = call.args.is_in_draft and group.wordings.any(it => it.number == call.args.number)
    call.args.id == letter_id and (call.args.number == row.number or adds_kin)
  })

  live is_on = if @saving is some(call) {
    call.args.number == row.number and call.args.is_in_draft
  } else {
    row.is_in_draft
  }

  lead = group.lead()
  leads = row.number == lead.number

  <div
    class="switch-row"
    id="switch-{row.number}"
    class.left-out={not @is_on}
    class.other={not leads}
  >
    <label>
      <input
        type="checkbox"
        role="switch"
        checked={@is_on}
        on.change={Server.desk.switch(letter_id, row.number, checked)}
      />
      {label_of(row.number, row.topic)}
    </label>
    <WordingInGroup wording={row.wording} lead={lead.wording} leads={leads}/>
    <MarkCounts class="counts" essential={row.essential_to} unacceptable={row.unacceptable_to}/>
    <Outcome row={row} lead={lead} scale={scale}/>
  </div>
}

view Outcome(row: Switch, lead: Switch, scale: Int) {
  Switch { gained, lost, awaited, .. } = row

  <div class="outcome">
    <small>
      if row.is_in_draft {
        "If you cut it"
      } else if lead.is_in_draft {
        "If you swap it in for ¶{lead.number}"
      } else {
        "If you add it"
      }
    </small>
    <SwingBar gained={gained.size} lost={lost.size} scale={scale}/>
    <Movers gained={gained} lost={lost}/>
    if not awaited.is_empty() {
      <p class="awaited"><b class="warning">"Awaits "</b>{locale.list(awaited.map(isolated))}</p>
    }
  </div>
}
