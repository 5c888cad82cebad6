import fields
import icons { Icon }
import extra/data_table

import ../rules/dictionary { Entry }
import ../rules/listing { Row }
import ../state/bench
import ../state/work
import ../story/names { visible }

// What the table searches. Its cells draw the rest from the row at this place.
data Listed { id: Int, place: Int, word: Text, meaning: Text }

Listed is fields.Fields

table Filter | label: Str | when_empty: Str {
  everything | "All"      | "There are no words yet."
  moved      | "Moved"    | "No word has moved from the agreed order."
  flagged    | "Flagged"  | "Every character is declared."
}

fn Filter.admits(self, row: Row) -> Bool {
  match self {
    :everything => true
    :moved => row.has_moved()
    :flagged => row.is_flagged()
  }
}

fn listed(rows: [Row], filter: Filter) -> List<Listed> {
  var found = List<Listed>()
  for at, row in rows {
    if not filter.admits(row) { continue }
    entry = row.entry
    found.push(Listed { id: entry.id, place: at + 1, word: entry.spelling, meaning: entry.meaning })
  }

  found
}

pub view WordTable(on.revise: Entry) {
  var filter = Filter.everything

  // No column can be sorted, since the only order to show is the committee's.
  live columns = [
    data_table.column(
      "place",
      "No.",
      sortable: false,
      width: 56,
      cell_class: "place",
      searchable: false,
    ),
    data_table.column("word", "Word", sortable: false, cell_class: "wrap", also_shows: ["meaning"]),
    data_table.column("why", "Why here", width: 150, cell_class: "wrap", has_data: false),
  ]
  live table =
    data_table.table(listed(work.rows, @filter), line => "{line.id}", @columns, is_paged: false)

  <div class="row filters">
    <data_table.Search table={@table} label="Find a word"/>
    <div class="segmented" role="group" aria-label="Words to show">
      for choice in Filter.all {
        <button class="small" aria-pressed={choice == @filter} on.click={@filter = choice}>
          "{choice.label} {work.rows.count(row => choice.admits(row))}"
        </button>
      }
    </div>
  </div>
  <data_table.Table
    table={@table}
    label="Words in order"
    class="words"
    cards={false}
    empty={@filter.when_empty}
  >
    view cell(line, field) {
      row = work.rows.get(line.place - 1) else return
      match field {
        "place" => "{line.place}"
        "word" => <div class="entry">
          <span><Headword row={row}/></span>
          <button
            class="ghost icon small pencil"
            aria-label="Edit {line.word}"
            on.click={on.revise(row.entry)}
          >
            <Icon name={icons.pencil}/>
          </button>
        </div>
        else => <Why row={row} at={line.place - 1}/>
      }
    }
  </data_table.Table>
}

view Headword(row: Row) {
  <bdi class="headword word">
    for piece in row.reading.pieces key piece.start {
      if row.entry.trial_breaks.has(piece.start) { <span class="break"></span> }
      if piece.kind == :undeclared {
        <mark data-tip="Not declared">{visible(piece.text())}</mark>
      } else {
        {piece.text()}
      }
    }
  </bdi>
  " "
  <small class="gloss muted">{row.entry.meaning}</small>
}

view Why(row: Row, at: Int) {
  other_at = row.partner(at)
  other = work.rows.get(other_at) else return
  side = if at < other_at { "before" } else { "after" }
  relation = "{if row.has_moved() { "now " } else { "" }}{side}"

  if row.has_moved() {
    <span class="shift" data-tip="Was number {row.former + 1}">{shift(row.former - at)}</span>
  }
  <button
    class="link why"
    aria-label="Why {row.entry.spelling} is {relation} {other.entry.spelling}"
    on.click={bench.explain(row.entry.id, other.entry.id)}
  >
    <span>"{relation} " <span class="whole">{other.entry.spelling}</span></span>
  </button>
}

fn shift(rise: Int) -> Text {
  if rise > 0 { "↑{rise}" } else if rise < 0 { "↓{-rise}" } else { "⇅" }
}
