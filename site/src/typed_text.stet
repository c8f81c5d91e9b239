// Titles, wordings and backgrounds, each drawn in its own direction.
import ../../share/direction { direction_of }

pub view Title(title: Str, ...h1) {<h1 dir={direction_of(title)} ...>{title}</h1>}

// For a letter's card in a list.
pub view LinkedTitle(title: Str, href: Href) {
  <h2 dir={direction_of(title)}><a href={href}>{title}</a></h2>
}

pub view Wording(words: Str) { <Passage class="wording" words={words}/> }

// For a wording that isn't set as the letter is.
pub view Passage(words: Str, ...p) {<p dir={direction_of(words)} ...>{words}</p>}

pub view Background(words: Str) { <span dir={direction_of(words)}>{words}</span> }
