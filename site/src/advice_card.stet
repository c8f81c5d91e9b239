// The switches that would, together, win the most signers.
import icons { Icon }
import ../../share/label { label_of }
import ../../src/suggestions { Advice, Suggestion }
import ./tally { Movers }

pub view AdviceCard(letter_id: Text, advice: Advice) {
  match advice {
    :consider(suggestion) => <SuggestionCard letter_id={letter_id} suggestion={suggestion}/>
    :already_best => {
      <p class="alert success">
        "No other mix of these paragraphs would have more likely signers."
      </p>
    }
    :cut_short(is_blank_better) => {
      switch = if is_blank_better { "switch that leaves a paragraph in" } else { "switch" }
      <p class="alert">
        "No one {switch} would gain more than it loses, but a mix of several might."
      </p>
    }
    :nothing_found => {}
  }
}

view SuggestionCard(letter_id: Text, suggestion: Suggestion) {
  <div class="card stack advice">
    <h2><Icon name={icons.lightbulb}/>"{suggestion.likely} would sign if you"</h2>
    <ul>
      for change in suggestion.changes {
        <li>
          if change.replaces is some(replaced) {
            <b>"Swap "</b>
            "¶{replaced} for "
          } else if change.is_addition {
            <b>"Add "</b>
          } else {
            <b>"Cut "</b>
          }
          {label_of(change.number, change.topic)}
        </li>
      }
    </ul>
    <Movers gained={suggestion.gained} lost={suggestion.lost}/>
    if suggestion.may_be_beaten {
      <small>"There were too many mixes to try, so a better mix may exist."</small>
    }
    <button on.click={await Server.suggestions.adopt(letter_id, suggestion)}>
      "Make {suggestion.changes.size.with_noun("switch", "switches")}"
    </button>
  </div>
}
