import fields
import extra/data_table

import ../rules/listing { Row }
import ../state/bench
import ../state/work
import ../story/names { visible }

// What the table searches. Its cells draw the rest from the row at this place.
data Listed { id: Int, place: Int, word: Text, meaning: Text }

Listed is fields.Fields

fn listed(rows: [Row]) -> List<Listed> {
  var found = List<Listed>()
  for at, row in rows {
    entry = row.entry
    found.push(Listed { id: entry.id, place: at + 1, word: entry.spelling, meaning: entry.meaning })
  }

  found
}

pub view WordTable() {
  // No column can be sorted, since the only order to show is the committee's.
  live columns = [
    data_table.column("place", "No.", sortable: false, cell_class: "place", searchable: false),
    data_table.column("word", "Word", sortable: false, cell_class: "wrap", also_shows: ["meaning"]),
    data_table.column("why", "Why here", cell_class: "wrap", has_data: false),
  ]
  live table = data_table.table(listed(work.rows), line => "{line.id}", @columns, is_paged: false)

  <div class="row filters">
    <data_table.Search table={@table} label="Find a word"/>
  </div>
  <data_table.Table
    table={@table}
    label="Words in order"
    class="words"
    cards={false}
    empty="There are no words yet."
  >
    view cell(line, field) {
      row = work.rows.get(line.place - 1) else return
      match field {
        "place" => "{line.place}"
        "word" => <Headword row={row}/>
        else => <Why row={row} at={line.place - 1}/>
      }
    }
  </data_table.Table>
}

view Headword(row: Row) {
  <bdi class="headword word">
    for piece in row.reading.pieces key piece.start {
      if row.entry.trial_breaks.has(piece.start) { <span class="break"></span> }
      if piece.kind == :undeclared {
        <mark data-tip="Not declared">{visible(piece.text())}</mark>
      } else {
        {piece.text()}
      }
    }
  </bdi>
  " "
  <small class="gloss muted">{row.entry.meaning}</small>
}

view Why(row: Row, at: Int) {
  other = work.rows.get(if at == 0 { 1 } else { at - 1 }) else return
  relation = "{if at == 0 { "before" } else { "after" }} {other.entry.spelling}"

  <button
    class="link why"
    aria-label="Why {row.entry.spelling} is {relation}"
    on.click={bench.explain(row.entry.id, other.entry.id)}
  >
    {relation}
  </button>
}
