// Showing a paragraph's wordings together.
import diff
import ../../share/direction { direction_of, without_controls }
import ./typed_text { Wording }

// One paragraph's wordings. The one in the draft comes first, or else the earliest.
pub data Together<T> { key paragraph: Int, wordings: List<T> }

pub fn Together.lead<T>(self) -> read T { @wordings[0] }

// The server sends a paragraph's wordings next to each other, earliest first.
pub fn together<T: Owned + Copy>(
  offered: [T],
  paragraph: fn(T) -> Int,
  is_in_draft: fn(T) -> Bool,
) -> List<Together<T>> {
  offered.group_by(it => paragraph(it)).map((first, wordings) => Together {
    paragraph: first,
    wordings: wordings.sorted_by(it => not is_in_draft(it)),
  })
}

// One of a paragraph's wordings. Unless it `leads`, the words are picked out in which it differs
// from the `lead`.
pub view WordingInGroup(wording: Str, lead: Str, leads: Bool) {
  if leads { <Wording words={wording}/> } else { <Reworded lead={lead} wording={wording}/> }
}

view Reworded(lead: Str, wording: Str) {
  <div class="reworded">
    <p class="wording" dir={direction_of(wording)}>
      for i, piece in diff.words(lead, wording) key i {
        match piece.kind {
          :removed => <del dir={direction_of(lead)}>{without_controls(piece.text)}</del>
          :added => <ins>{piece.text}</ins>
          :same | :collapsed => "{piece.text}"
        }
      }
    </p>
    // This isn't a button, since a sent letter's are disabled.
    <details>
      <summary>"Read it plainly"</summary>
      <Wording words={wording}/>
    </details>
  </div>
}
