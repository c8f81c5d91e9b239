// The drawings of a draft's support.
import locale
import ../../share/direction { isolated }

// A dot for each neighbor is easy to count, until there are too many to fit.
const max_dots = 100

pub view Tally(likely: Int, counted: Int) {
  <div class="tally">
    if counted == 0 {
      <p role="status">"Nobody has marked a paragraph yet."</p>
    } else {
      <p role="status"><strong>"{likely} of {counted}"</strong>" would likely sign this draft"</p>
      if counted <= max_dots {
        <div class="dots" aria-hidden="true">
          for position in 0..counted { <i class.filled={position < likely}></i> }
        </div>
      } else {
        <progress aria-hidden="true" value={likely} max={counted}></progress>
      }
    }
  </div>
}

pub view MarkCounts(essential: Int, unacceptable: Int, ...small) {
  <small ...>"Essential to {essential} · Unacceptable to {unacceptable}"</small>
}

// Losses grow one way from the middle and gains the other. `scale` is the count that fills a side.
pub view SwingBar(gained: Int, lost: Int, scale: Int) {
  <div class="swing" role="img" aria-label="Gains {gained} and loses {lost}">
    <span class.danger={lost > 0}>
      if lost > 0 { "−{lost}" } else { "0" }
    </span>
    <div><i class="loss" style.width="{100 * lost / max(scale, 1)}%"></i></div>
    <div><i class="gain" style.width="{100 * gained / max(scale, 1)}%"></i></div>
    <span class.success={gained > 0}>
      if gained > 0 { "+{gained}" } else { "0" }
    </span>
  </div>
}

pub view Movers(gained: [Text], lost: [Text]) {
  <div class="movers">
    if not gained.is_empty() {
      <p><b class="success">"Gains "</b>{locale.list(gained.map(isolated))}</p>
    }
    if not lost.is_empty() {
      <p><b class="danger">"Loses "</b>{locale.list(lost.map(isolated))}</p>
    }
    if gained.is_empty() and lost.is_empty() { <p class="muted">"Nobody moves"</p> }
  </div>
}
