// The editor's desk.
import icons { Icon }
import ../../share/direction { isolated }
import ../../src/desk
import ../../src/letters
import ../../src/suggestions
import ./advice_card { AdviceCard }
import ./freeze_dialog { FreezeDialog }
import ./letter_layout { LetterLayout }
import ./restore_dialog { RestoreDialog, RestoreMenu }
import ./switchboard { Switchboard }
import ./tally { Tally }

view DeskScreen(id: Text) at "/letters/{id}/desk" in LetterLayout {
  live letter = await Server.letters.overview(id)
  live forecast = await Server.desk.forecast(id)
  live advice = await Server.suggestions.advice(id)
  live counted = @forecast.signers.size + @forecast.holdouts.size
  var is_freezing = false
  var picked_version: Int? = none

  <fieldset class="with-sidebar" disabled={@letter.sent_at is not none}>
    <aside class="stack in-view">
      <div class="card stack">
        <Tally likely={@forecast.signers.size} counted={@counted}/>
        <Names label="Likely to sign" names={@forecast.signers} class="signers"/>
        if @forecast.yet_to_answer > 0 {
          verb = if @forecast.yet_to_answer == 1 { "hasn't" } else { "haven't" }
          <p class="unanswered">
            "{@forecast.yet_to_answer} of them {verb} answered all of the draft."
          </p>
        }
        <Names label="Not as it stands" names={@forecast.holdouts} class="holdouts"/>
        <small>"Only you see these names."</small>
      </div>
      if @counted > 0 { <AdviceCard letter_id={id} advice={@advice}/> }
    </aside>
    <div class="stack">
      <div class="row">
        <hgroup>
          <h2>"Switch paragraphs in and out"</h2>
          <p>"Each row shows what that one switch would do. Drag rows to reorder."</p>
        </hgroup>
        <div class="row">
          if @letter.newest is some(version) {
            <RestoreMenu newest={version.number} on.pick={@picked_version = value}/>
          }
          <button
            class="primary"
            disabled={not @forecast.switches.any(it => it.is_in_draft)}
            on.click={@is_freezing = true}
          >
            <Icon name={icons.snowflake}/>
            "Freeze for signing"
          </button>
        </div>
      </div>
      <p class="narrow-only running-count" aria-hidden="true">
        "{@forecast.signers.size} of {@counted} would likely sign"
      </p>
      if @forecast.switches.is_empty() {
        <p class="empty">"Paragraphs will appear here as they're proposed."</p>
      } else {
        <Switchboard letter_id={id} switches={@forecast.switches}/>
      }
    </div>
  </fieldset>
  if @is_freezing {
    <FreezeDialog letter_id={id} on.close={@is_freezing = false}/>
  }
  if @picked_version is some(number) {
    <RestoreDialog letter_id={id} number={number} on.close={@picked_version = none}/>
  }
}

view Names(label: Str, names: [Text], ...div) {
  if not names.is_empty() {
    <div ...>
      <h3>{label}</h3>
      <ul>
        for i, name in names key i { <li>{isolated(name)}</li> }
      </ul>
    </div>
  }
}
