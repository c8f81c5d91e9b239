// A letter, set as it will be printed.
import ../../src/freezing { Contents }

// `dateline` goes at the top, and `children` after the last paragraph.
pub view LetterSheet(contents: Contents, dateline: Str, children: view()) {
  <article class="paper letter-sheet">
    <p class="dateline">{dateline}</p>
    <h1>{contents.title}</h1>
    <p class="wording">"To {contents.recipient},"</p>
    for i, paragraph in contents.paragraphs key i { <p class="wording">{paragraph}</p> }
    children()
  </article>
}
