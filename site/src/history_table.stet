// The club's history, newest first.
import locale
import extra/data_table { column }
import ../../src/history { Entry, Move }

pub view HistoryTable(entries: List<Entry>) {
  live columns = [
    column("member", "Member", sortable: false, cell_class: "wrap"),
    column("move", "What happened", sortable: false),
    column("secretary", "By", sortable: false, cell_class: "wrap"),
    column("at", "When", sortable: false),
  ]
  live table = data_table.table(entries, entry => "{entry.number}", @columns)

  <section class="history">
    <h2>"History"</h2>
    if entries.is_empty() {
      <p class="muted">
        "When a secretary invites someone, removes them or lets them back in, every member can read it here."
      </p>
    } else {
      <data_table.Table table={@table} label="History">
        view cell(entry, field) { <Cell entry={entry} field={field}/> }
      </data_table.Table>
      <data_table.Footer table={@table}/>
    }
  </section>
}

view Cell(entry: Entry, field: Str) {
  match field {
    "member" => "{entry.member}"
    "move" => "{in_words(entry.move)}"
    "secretary" => "{entry.secretary}"
    else => "{locale.date_time(entry.at)}"
  }
}

table in_words(move: Move) -> Str {
  :removed     => "Was removed"
  :let_back_in => "Was let back in"
  :invited     => "Was invited"
  :withdrawn   => "Had their invitation withdrawn"
}
