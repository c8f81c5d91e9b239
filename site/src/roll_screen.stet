// The editor's table of who stands where.
import extra/data_table
import ../../share/direction { isolated }
import ../../src/roll { Entry }
import ./letter_layout { LetterLayout }

view RollScreen(id: Text) at "/letters/{id}/neighbors" in LetterLayout {
  live entries = await Server.roll.list(id)
  live columns = [
    data_table.column("name", "Neighbor"),
    data_table.column("is_likely", "This draft"),
    data_table.column("to_add", "Needs added", cell_class: "wrap"),
    data_table.column("to_swap", "Needs a swap to", cell_class: "wrap"),
    data_table.column("to_cut", "Needs cut", cell_class: "wrap"),
    data_table.column("awaited", "Answer awaited", cell_class: "wrap"),
    data_table.column("unanswered", "Unanswered in draft"),
    data_table.column("has_signed", "Newest version"),
  ]
  live table = data_table.table(@entries, entry => entry.id, @columns, default_sort: "name")

  <div class="card stack">
    <data_table.Search table={@table}/>
    <data_table.Table
      table={@table}
      label="Neighbors"
      empty="Neighbors appear here once they mark a paragraph."
    >
      view cell(entry, field) {
        match field {
          "name" => "{isolated(entry.name)}"
          "is_likely" => <Likelihood entry={entry}/>
          "has_signed" => <Signing entry={entry}/>
          else => "{@table.cell_text(entry, field)}"
        }
      }
    </data_table.Table>
    <data_table.Footer table={@table}/>
  </div>
}

view Likelihood(entry: Entry) {
  if entry.is_likely {
    <span class="status success">"Likely"</span>
  } else if [entry.to_add, entry.to_swap, entry.to_cut].all(it => it.is_empty()) {
    <span class="status warning">"Yet to answer"</span>
  } else {
    <span class="status danger">"Wouldn't sign"</span>
  }
}

view Signing(entry: Entry) {
  if entry.has_signed {
    <span class="badge primary">"Signed"</span>
  } else {
    <span class="muted">"Not yet"</span>
  }
}
