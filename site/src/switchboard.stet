// A switch for each paragraph, beside who it would gain and lose.
import locale
import ../../src/desk { Switch }
import ./tally { SwingBar }

pub view Switchboard(letter_id: Text, switches: List<Switch>) {
  live scale = switches.map(it => max(it.gained.size, it.lost.size)).max() else 0

  <ul class="paper">
    for paragraph in switches {
      <li><SwitchRow letter_id={letter_id} paragraph={paragraph} scale={@scale}/></li>
    }
  </ul>
}

view SwitchRow(letter_id: Text, paragraph: Switch, scale: Int) {
  live saving = Server.desk.switch.pending.last_where(call => {
    call.args.id == letter_id and call.args.number == paragraph.number
  })

  live is_on = @saving?.args.is_in_draft else paragraph.is_in_draft

  <div class="switch-row" class.left-out={not @is_on}>
    <label>
      <input
        type="checkbox"
        role="switch"
        checked={@is_on}
        on.change={Server.desk.switch(letter_id, paragraph.number, checked)}
      />
      "¶{paragraph.number} {paragraph.topic}"
    </label>
    <p class="wording">{paragraph.wording}</p>
    <Outcome paragraph={paragraph} scale={scale}/>
  </div>
}

view Outcome(paragraph: Switch, scale: Int) {
  Switch { gained, lost, is_in_draft, .. } = paragraph

  <div class="outcome">
    <small>
      if is_in_draft { "If you cut it" } else { "If you add it" }
    </small>
    <SwingBar gained={gained.size} lost={lost.size} scale={scale}/>
    if not gained.is_empty() {
      <p><b class="success">"Gains "</b>{locale.list(gained)}</p>
    }
    if not lost.is_empty() { <p><b class="danger">"Loses "</b>{locale.list(lost)}</p> }
    if gained.is_empty() and lost.is_empty() { <p class="muted">"Nobody moves"</p> }
  </div>
}
