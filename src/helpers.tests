// The helpers that more than one file of tests uses. main.tests has the ways to start a scene.
import calls { Edit, ExportCall, Seen }
import test_tabs { BrowserTab, css }
import time { Date }
import server/scenarios {
  Checkpoint, Reply, TestClient, anonymous, as_user, becomes_true, checkpoint, last_as_reply,
  move_clock, wait,
}
import ./account { UserName }
import ./agenda { Snapshot }
import ./ballots { Paper }
import ./club { Settings }
import ./history { Name }
import ./people
import ./questions { Proposal }
import ./reset
import ../share/quorum { Percent }
import ../share/votes { Bonus, Side, Vote }

// ## People

// The settings in `play` add the secretary.
pub fn as_secretary() -> TestClient { signed_in("secretary") }

// Returns a member who has been invited, has chosen a password and has signed in.
pub fn joined(name: Str) -> TestClient {
  since = checkpoint()
  send_invitation(as_secretary(), name)
  anonymous().send(Server.reset.set_password(mailed_code(name, since), "a-password"))
  signed_in(name)
}

pub fn signed_in(name: Str) -> TestClient {
  signing_in = Server.account.sign_in("{name}@example.com", "a-password")
  as_user(name).with_login(anonymous().post_call(signing_in))
}

pub fn sign_in_by_form(tab: BrowserTab, name: Str, password: Str) {
  tab.type("Email", "{name}@example.com")
  tab.type("Password", password)
  tab.click("Sign in")
}

// Bo joins, and is made a secretary.
pub fn second_secretary() -> TestClient {
  bo = joined("bo")
  promote(as_secretary(), "bo")
  bo
}

// Finds them by their address, NAME@example.com, whatever they're called now.
pub fn id_of(secretary: TestClient, name: Str) -> Text {
  everyone = secretary.send(Server.people.list())
  copy (everyone.first_where(it => it.email?.lower_ascii() == "{name}@example.com")
    else panic("not listed")).id
}

pub fn send_invitation(secretary: TestClient, name: Str) {
  secretary.send(Server.people.invite(name, "{name}@example.com"))
}

pub fn withdraw_invitation(secretary: TestClient, name: Str) {
  secretary.send(Server.people.withdraw(id_of(secretary, name)))
}

pub fn promote(secretary: TestClient, name: Str) {
  secretary.send(Server.people.set_role(id_of(secretary, name), :secretary))
}

pub fn remove(secretary: TestClient, name: Str) {
  secretary.send(Server.people.set_disabled(id_of(secretary, name), true))
}

pub fn let_back_in(secretary: TestClient, name: Str) {
  secretary.send(Server.people.set_disabled(id_of(secretary, name), false))
}

pub fn take_name(member: TestClient, name: UserName) {
  _ = member.send(Server.account.rename(Edit.of(member.send(Server.account.me()).name, name)))
}

// ## A ready-made club

pub data Club {
  secretary: TestClient,
  ann: TestClient,
  bo: TestClient,
  cy: TestClient,
  di: TestClient,
}

pub const five_names: [Str] = ["secretary", "ann", "bo", "cy", "di"]

const titles: [Str] = [
  "Buy a boat?", "Raise dues?", "Paint the shed?", "Hire a band?", "Get a cat?",
]

// Five people can vote, so a quorum of 50 takes three ballots. The open questions have the first of
// those titles, and no "vote by" day. Everything else is as in a new club.
pub fn club_of_five(quorum: Percent = 0, open_questions: Int = 0) -> Club {
  secretary = as_secretary()
  if quorum > 0 { set_quorum(secretary, quorum) }
  club = Club {
    secretary,
    ann: joined("ann"),
    bo: joined("bo"),
    cy: joined("cy"),
    di: joined("di"),
  }

  for title in titles[..open_questions] { _ = ask(secretary, title) }
  club
}

pub fn set_quorum(secretary: TestClient, percent: Percent) {
  saved = secretary.send(Server.club.overview()).settings
  wanted = Settings { ..saved, quorum: percent }
  _ = secretary.send(Server.club.change_settings(Edit.of(saved, wanted)))
}

// ## Questions

// Posts a question, and returns its number.
pub fn ask(secretary: TestClient, title: questions.Title, vote_by: Str = "") -> Int {
  secretary.send(Server.agenda.post(Proposal { title, vote_by: Date.parse(vote_by) }))
}

pub fn revise(secretary: TestClient, number: Int, make_edit: fn(edit Proposal)) {
  saved = secretary.send(Server.questions.one(number)).proposal
  var typed = copy saved
  make_edit(edit typed)
  _ = secretary.send(Server.agenda.revise(number, Edit.of(saved, typed)))
}

// "" clears the day.
pub fn set_day(secretary: TestClient, number: Int, to: Str) {
  revise(secretary, number, it => { it.vote_by = Date.parse(to) })
}

pub fn snapshot_of(viewer: TestClient, number: Int) -> Seen<Snapshot> {
  question = viewer.send(Server.questions.one(number))
  Seen.of(Snapshot { number, proposal: question.proposal, ballot_count: question.ballot_count })
}

pub fn close_now(secretary: TestClient, number: Int) {
  secretary.send(Server.agenda.close(snapshot_of(secretary, number)))
}

pub fn cancel_now(secretary: TestClient, number: Int) {
  secretary.send(Server.agenda.cancel(snapshot_of(secretary, number)))
}

// ## Ballots

// The ballot paper as a member's page would have it now.
pub fn paper(member: TestClient, number: Int) -> Seen<Paper> {
  question = member.send(Server.questions.one(number))
  questions.Proposal { title, background, .. } = question.proposal
  Seen.of(Paper { number, title, background, earlier_vote: question.my_vote })
}

pub fn casting(member: TestClient, number: Int, side: Side, bonus: Bonus) -> ExportCall<()> {
  Server.ballots.cast(paper(member, number), Vote { side, bonus })
}

pub fn vote(member: TestClient, number: Int, side: Side, bonus: Bonus = 0) {
  member.send(casting(member, number, side, bonus))
}

// A `Vote` can't hold this, so it's written as a forger would.
pub fn abstaining_with(member: TestClient, number: Int, bonus: Bonus) -> Reply {
  honest = member.new_call(casting(member, number, :abstain, 0)).body
  (plain, forged) = (`"vote":{"side":"abstain","bonus":0`, `"vote":{"side":"abstain","bonus":`)
  member.post("/_calls/ballots/cast", honest.replace(plain, "{forged}{bonus}"))
}

pub fn left(member: TestClient) -> Int { member.send(Server.ballots.supply()).left }

// A member's ballots on these questions, as in "Yes +3, No, none".
pub fn ballots_on(member: TestClient, numbers: [Int]) -> Text {
  numbers
    .map(number => match member.send(Server.questions.one(number)).my_vote {
      some(it) if it.bonus > 0 => "{it.side.label} +{it.bonus}"
      some(it) => Text(it.side.label)
      none => "none"
    })
    .join(", ")
}

// ## Moves of bonus votes

pub fn moving(member: TestClient, count: Int, from: Int, to: Int) -> ExportCall<()> {
  Server.ballots.move_bonus(paper(member, from), paper(member, to), count)
}

pub fn move(member: TestClient, count: Int, from: Int, to: Int) {
  member.send(moving(member, count, from, to))
}

// Ann has Yes +4 on question 1, and a plain No on question 2.
pub fn about_to_move() -> Club {
  club = club_of_five(open_questions: 5)
  vote(club.ann, 1, :yes, bonus: 4)
  vote(club.ann, 2, :no)
  club
}

pub table Mishap  | reason: Str                             | ballots: Str   | left: Int {
  fewer_on_first  | "Your ballot on question 1 has changed" | "Yes +3, No"   | 2
  second_flipped  | "Your ballot on question 2 has changed" | "Yes +4, Yes"  | 1
  first_closed    | "Voting on question 1 is over."         | "Yes +4, No"   | 1
  first_canceled  | "Voting on question 1 is over."         | "none, No"     | 5
  second_closed   | "Voting on question 2 is over."         | "Yes +4, No"   | 1
  second_canceled | "Voting on question 2 is over."         | "Yes +4, none" | 1
}

pub fn Club.suffer(self, mishap: Mishap) {
  match mishap {
    :fewer_on_first => vote(@ann, 1, :yes, bonus: 3)
    :second_flipped => vote(@ann, 2, :yes)
    :first_closed => close_now(@secretary, 1)
    :first_canceled => cancel_now(@secretary, 1)
    :second_closed => close_now(@secretary, 2)
    :second_canceled => cancel_now(@secretary, 2)
  }
}

// ## The history

// Each entry in the server's reply, as in "bo removed by Secretary (now Sam)".
pub fn history_sent_to(reader: TestClient) -> List<Text> {
  reader.send(Server.history.list()).map(entry => match entry.event {
    :membership(change, member) =>
      "{both_names(member)} {change.name} by {both_names(entry.secretary)}"
    :quorum(from, to) => "{from}% to {to}% by {both_names(entry.secretary)}"
  })
}

fn both_names(name: Name) -> Text {
  if name.now is some(now) { "{name.then} (now {now})" } else { name.then }
}

// Each row of the page's table, as in "bo | Was removed | Secretary".
pub fn history_shown_to(member: TestClient) -> List<Text> {
  history_in(member.open_tab("/members"))
}

pub fn history_in(tab: BrowserTab) -> List<Text> {
  cells = tab.texts(css(".history td"))
  cells.chunks(4).filter(row => row.size == 4).map(row => row[..3].join(" | "))
}

// Those whom the server says were out of the club while the question was open.
pub fn absentees_sent_to(member: TestClient, number: Int) -> List<Text> {
  member.send(Server.history.shut_out_of(number)).map(it => it.name)
}

// ## Mail

pub fn mail_to(name: Str, since: Checkpoint) -> List<Text> {
  wait(30s)
  since.outgoing_calls("MAIL {name}@example.com").map(call => "{call.text}\n{call.body}")
}

// Returns the code in the newest mail to them, which starts with a link that ends in it.
pub fn mailed_code(name: Str, since: Checkpoint) -> Text {
  to_them: Text = "MAIL {name.lower_ascii()}@example.com"
  expect becomes_true(20s, () => not since.outgoing_calls(to_them).is_empty())
  line = copy last_as_reply(since.outgoing_calls(to_them)).body.lines()[0]
  Text(line.cut('#').1 else line)
}

// Has a name once for each reminder that they've been sent.
pub fn reminded(since: Checkpoint) -> List<Text> {
  wait(10s)
  five_names.flat_map(
    name => since.outgoing_calls("MAIL {name}@example.com")
      .filter(call => call.header("subject").starts_with("Reminder"))
      .map(_ => Text(name))
  )
}

// ## Time

// The deadline of March 14.
pub const ides = "2027-03-15T12:00:00Z"

// A long jump ends everyone's session.
pub fn set_clock(to: Str) {
  moment = time.parse(to) else panic("{to} isn't a time")
  move_clock(Duration.from_ms(moment.ms() - checkpoint().at))
}
