// The club's history, newest first.
import fields
import locale
import extra/data_table { FilterOption, Query, column }
import ../../src/history { Entry, MembershipChange, Name }

pub table Topic | label: Str {
  removals      | "Removals and returns"
  invitations   | "Invitations and withdrawals"
  quorum        | "Changes of the quorum"
}

data Row { number: Int, member: Name?, topic: Topic, deed: Text, secretary: Name, at: Moment }

Row is fields.Fields

fn row_for(entry: Entry) -> Row {
  Entry { number, event, secretary, at } = entry
  match event {
    :membership(change, member) => {
      topic: Topic = if change is :removed | :let_back_in { :removals } else { :invitations }
      Row { number, member, topic, deed: in_words(change), secretary, at }
    }
    :quorum(from, to) => {
      deed: Text = "The quorum was changed from {from}% to {to}%"
      Row { number, member: none, topic: :quorum, deed, secretary, at }
    }
  }
}

table in_words(change: MembershipChange) -> Str {
  :removed     => "Was removed"
  :let_back_in => "Was let back in"
  :invited     => "Was invited"
  :withdrawn   => "Had their invitation withdrawn"
}

// It starts filtered to `topic`, if there is one.
pub view HistoryTable(entries: List<Entry>, topic: Topic?) {
  var query = Query {}.with_filter_value("topic", topic?.name else "")
  live columns = [
    column("member", "Member", cell_class: "wrap", has_data: false),
    column("topic", "What happened", sortable: false, options: Topic.all.map(it => FilterOption {
      value: it.name,
      label: it.label,
    })),
    column("secretary", "By", cell_class: "wrap", has_data: false),
    column("at", "When", sortable: false),
  ]
  live table = data_table.table(
    entries.map(row_for),
    row => "{row.number}",
    @columns,
    @query,
    on.query: @query = value,
  )

  <section id="history" class="history stack">
    <h2>"History"</h2>
    if entries.is_empty() {
      <p class="muted">
        "When a secretary invites or removes someone, or changes the quorum, every member can read it here."
      </p>
    } else {
      <div class="row"><data_table.Filter table={@table} field="topic"/></div>
      <data_table.Table table={@table} label="History">
        view cell(row, field) { <Cell row={row} field={field}/> }
      </data_table.Table>
      <data_table.Footer table={@table}/>
    }
  </section>
}

view Cell(row: Row, field: Str) {
  match field {
    "member" => if row.member is some(name) { <BothNames name={name}/> } else { "—" }
    "topic" => "{row.deed}"
    "secretary" => <BothNames name={row.secretary}/>
    else => "{locale.date_time(row.at)}"
  }
}

// Each is set apart, so that a mark in one name can't turn the other back to front.
view BothNames(name: Name) {
  <span>
    <bdi>{name.then}</bdi>
    if name.now is some(now) { " (now " <bdi>{now}</bdi> ")" }
  </span>
}
