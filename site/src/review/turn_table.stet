// Every turn of the race, in a table that can be sorted.
import fields
import extra/data_table
import ./inspector { GradeBadge }
import ../report/figures { signed }
import ../rules/grading { Grade }
import ../rules/horse { percent }
import ../rules/review { Note }
import ../rules/search { Tenths }
import ../words

data Row {
  turn: Int,
  rider: Text,
  choice: Text,
  odds: Int,
  spin: Text,
  grade: Grade,
  judgment: Tenths,
  luck: Tenths,
}

Row is fields.Fields

const columns: List<data_table.Column> = [
  data_table.column("turn", "Turn", width: 100),
  data_table.column("rider", "Rider", width: 160, cell_class: "card-top"),
  data_table.column("choice", "Choice", width: 190),
  data_table.column("grade", "Grade", width: 130, cell_class: "card-top"),
  data_table.column("odds", "Odds", width: 110, numeric: true, cell_class: "paired"),
  data_table.column("spin", "Spin", width: 150, cell_class: "paired"),
  data_table.column("judgment", "Judgment", width: 150, numeric: true, cell_class: "paired"),
  data_table.column("luck", "Luck", width: 130, numeric: true, cell_class: "paired"),
]

fn row_for(index: Int, note: Note, rival: Str) -> Row {
  risk = note.turn.decision.risk()
  Row {
    turn: index + 1,
    rider: if note.side() == :you { "You" } else { rival },
    choice: words.move_name(note.turn.decision.move),
    odds: percent(risk),
    spin: if risk == 0 { "No risk" } else if note.turn.hiccuped() { "Hiccup" } else { "Clean" },
    grade: note.grade(),
    judgment: note.gains().judgment,
    luck: note.gains().luck,
  }
}

pub view TurnTable(notes: List<Note>, rival: Str, on.pick: Int) {
  live rows = List.filled_by(notes.size, i => row_for(i, notes[i], rival))
  live table = data_table.table(@rows, row => "{row.turn}", columns, is_paged: false)

  <data_table.Table table={@table} label="Every turn" class="pin-first" style.max-height="24rem">
    view cell(row, field) {
      match field {
        "turn" => <button
          class="link"
          aria-label="Inspect turn {row.turn}"
          on.click={on.pick(row.turn - 1)}
        >
          "Turn {row.turn}"
        </button>
        "grade" => <GradeBadge grade={row.grade}/>
        "odds" => "{row.odds}%"
        "judgment" => "{signed(row.judgment)}"
        "luck" => "{signed(row.luck)}"
        else => "{@table.cell_text(row, field)}"
      }
    }
  </data_table.Table>
}
