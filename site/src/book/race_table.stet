// The form book's rows, newest first.
import fields
import extra/data_table
import ./book
import ./listing { Ending, Numbered }
import ../report/figures { signed, two_places }

data Row {
  key: Text,
  number: Int,
  title: Text,
  rival: Text,
  result: Text,
  judgment: Text,
  luck: Text,
  given_away: Text,
}

Row is fields.Fields

const columns: List<data_table.Column> = [
  data_table.column("title", "Race", sortable: false),
  data_table.column("rival", "Rival", sortable: false, cell_class: "card-top"),
  data_table.column("result", "Result", sortable: false, cell_class: "card-top"),
  figure("judgment", "Judgment"),
  figure("luck", "Luck"),
  figure("given_away", "Given away"),
]

fn figure(field: Str, label: Str) -> data_table.Column {
  data_table.column(field, label, sortable: false, numeric: true, cell_class: "figure")
}

fn in_words(ending: Ending) -> Text {
  match ending {
    :won(lengths) => "Won by {lengths}"
    :lost(lengths) => "Lost by {lengths}"
    :gave_up => "Gave up"
  }
}

fn row_for(race: Numbered) -> Row {
  line = race.line
  Row {
    key: line.key,
    number: race.number,
    title: "Race {race.number}",
    rival: line.rival.label,
    result: in_words(line.ending),
    judgment: line.tally.map(tally => signed(tally.judgment)) else "Stewards conferring…",
    luck: line.tally.map(tally => signed(tally.luck)) else "",
    given_away: line.tally.map(tally => two_places(tally.given_away())) else "",
  }
}

pub view RaceTable() {
  live rows = book.races.reversed().map(race => row_for(race))
  live table =
    data_table.table(@rows, row => row.key, columns, book.query, on.query: book.turn_to(value))

  <data_table.Table table={@table} label="Races">
    view cell(row, field) {
      if field == "title" {
        <button
          class="link row-link"
          id="race-{row.number}"
          aria-label="Review race {row.number}"
          on.click={book.open_race(row.key)}
        >
          {row.title}
        </button>
      } else {
        "{@table.cell_text(row, field)}"
      }
    }
  </data_table.Table>
  if @rows.size > data_table.Query {}.page_size or @table.page_count > 1 {
    <data_table.Footer table={@table} label="Pages of races" style.margin-top="0.5rem"/>
  }
}
