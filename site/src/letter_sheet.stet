// A letter, set as it will be printed.
import ../../share/direction { isolated }
import ../../src/freezing { Contents }
import ./typed_text { Title, Wording }

// `dateline` goes at the top, and `children` after the last paragraph.
pub view LetterSheet(contents: Contents, dateline: Str, children: view()) {
  <article class="paper letter-sheet">
    <p class="dateline">{dateline}</p>
    <Title class="title" title={contents.title}/>
    <p class="wording">"To {isolated(contents.recipient)},"</p>
    for i, paragraph in contents.paragraphs key i {
      <Wording words={paragraph}/>
    }
    children()
  </article>
}
