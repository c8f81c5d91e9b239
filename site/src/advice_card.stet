// The switches that would, together, win the most signers.
import icons { Icon }
import ../../src/suggestions { Advice, Suggestion }
import ./tally { Movers }

pub view AdviceCard(letter_id: Text, advice: Advice) {
  if advice is :consider(suggestion) {
    <SuggestionCard letter_id={letter_id} suggestion={suggestion}/>
  } else if advice is :already_best {
    <p class="alert success">"No other mix of these paragraphs would have more likely signers."</p>
  }
}

view SuggestionCard(letter_id: Text, suggestion: Suggestion) {
  <div class="card stack advice">
    <h2><Icon name={icons.lightbulb}/>"{suggestion.likely} would sign if you"</h2>
    <ul>
      for change in suggestion.changes {
        <li>
          <b>
            if change.is_addition { "Add " } else { "Cut " }
          </b>
          "¶{change.number} {change.topic}"
        </li>
      }
    </ul>
    <Movers gained={suggestion.gained} lost={suggestion.lost}/>
    <button on.click={await Server.suggestions.adopt(letter_id, suggestion.changes)}>
      "Make {suggestion.changes.size.with_noun("switch", "switches")}"
    </button>
  </div>
}
