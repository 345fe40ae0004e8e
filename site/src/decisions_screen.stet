// The club's record: every question that's over, with the member's own ballot beside it.
import fields
import locale
import extra/data_table { FilterOption, column }
import ../../share/votes { Tally }
import ../../share/words { Outcome }
import ../../src/questions { Question }
import ./layout { Shell }
import ./outcome
import ./question_parts { VoteBadge, seal_limit }
import ./result_card { NoQuorum, TurnedAround, Verdict }

// What the table can search, sort and filter by.
data Row {
  number: Int,
  title: Text,
  background: Text,
  year: Text,
  ended_at: Moment?,
  outcome: Outcome,
}

Row is fields.Fields

fn row_for(question: Question) -> Row {
  Row {
    number: question.number,
    title: question.proposal.title,
    background: question.proposal.background,
    year: question.year,
    ended_at: ended_at(question),
    outcome: match question.status {
      :closed(decision) => words.verdict(decision.tally)
      :lapsed(_) => :lapsed
      else => :canceled
    },
  }
}

fn ended_at(question: Question) -> Moment? {
  match question.status {
    :open => none
    :closed(decision) => decision.closed_at
    :canceled(at) | :lapsed(at) => at
  }
}

view DecisionsScreen() at "/decisions" in Shell {
  live ended = await Server.questions.ended()
  live columns = [
    column("title", "Question", cell_class: "wrap", also_shows: ["background"]),
    column("year", "Year", filter: true, hidden: true),
    column("ended_at", "Date"),
    column("outcome", "Outcome", options: Outcome.all.map(it => FilterOption {
      value: it.name,
      label: it.label,
    })),
    column("turnout", "Turnout", has_data: false),
    column("without", "Without bonuses", has_data: false),
    column("with", "With bonuses", has_data: false),
    column("mine", "Your ballot", has_data: false),
  ]
  live table = data_table.table(
    @ended.map(row_for),
    row => "{row.number}",
    @columns,
    default_sort: "-ended_at",
  )

  <title>"Decisions"</title>
  <main class="flow">
    <hgroup>
      <h1>"Decisions"</h1>
      <p>"Every question that's over, with its votes for and against. {seal_limit}"</p>
    </hgroup>
    <div class="row">
      <data_table.Search table={@table}/>
      <data_table.Filter table={@table} field="year"/>
      <data_table.Filter table={@table} field="outcome"/>
    </div>
    <data_table.Table table={@table} label="Decisions" empty="Nothing has been decided yet.">
      view cell(row, field) {
        question = @ended.first_where(it => it.number == row.number) else return
        <Cell question={question} field={field}/>
      }
    </data_table.Table>
    <data_table.Footer table={@table}/>
  </main>
}

view Cell(question: Question, field: Str) {
  live tally: Tally? = if question.status is :closed(decision) { decision.tally } else { none }

  match (field, @tally) {
    ("title", _) => <a class="row-link" href="/questions/{question.number}">
      {question.proposal.title}
    </a>
    ("ended_at", _) => if ended_at(question) is some(at) { {locale.moment_date(at)} }
    ("outcome", none) if question.status is :lapsed(_) => <NoQuorum/>
    ("outcome", none) => <span class="muted">{Outcome.canceled.label}</span>
    ("outcome", some(counted)) => {
      <Verdict tally={counted}/>
      if counted.is_turned_around() { " " <TurnedAround/> }
    }
    ("turnout", none) if question.status is :lapsed(_) => "{outcome.turnout(question)}"
    ("turnout", some(counted)) => {
      {outcome.turnout(question)}
      if counted.abstentions > 0 {
        " " <small class="hint">{counted.abstentions.with_noun("abstention", "abstentions")}</small>
      }
    }
    ("without", some(counted)) => "{figures(counted.yes.ballots, counted.no.ballots)}"
    ("with", some(counted)) => <strong>{figures(counted.yes.weight(), counted.no.weight())}</strong>
    ("mine", some(_)) => if question.my_vote is some(vote) {
      <VoteBadge vote={vote}/>
    } else {
      <span class="muted">"Didn't vote"</span>
    }
    else => <span class="muted">"—"</span>
  }
}

fn figures(yes: Int, no: Int) -> Text { "Yes {yes}, No {no}" }
