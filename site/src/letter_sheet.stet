// A letter, set as it will be printed.
import ../../share/direction { direction_of, isolated }
import ../../src/freezing { Contents }

// `dateline` goes at the top, and `children` after the last paragraph.
pub view LetterSheet(contents: Contents, dateline: Str, children: view()) {
  <article class="paper letter-sheet">
    <p class="dateline">{dateline}</p>
    <h1 dir={direction_of(contents.title)}>{contents.title}</h1>
    <p class="wording">"To {isolated(contents.recipient)},"</p>
    for i, paragraph in contents.paragraphs key i {
      <p class="wording" dir={direction_of(paragraph)}>{paragraph}</p>
    }
    children()
  </article>
}
