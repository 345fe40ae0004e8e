// Who can vote, and who has been removed. A secretary also invites, promotes and removes people
// here.
import avatar { Avatar }
import icons { Icon }
import extra/data_table { Column, column }
import widgets/dialog
import widgets/menus
import widgets/toasts
import ../../src/account
import ../../src/history
import ../../src/people { Person }
import ./history_table { HistoryTable, Topic }
import ./layout { Field, Shell }

view MembersScreen(topic: Topic? = none) at "/members" in Shell {
  live me = await Server.account.me()
  live everyone = await Server.people.list()
  live entries = await Server.history.list()
  live table = data_table.table(
    @everyone,
    person => person.id,
    columns(@me.is_secretary),
    default_sort: "name",
  )
  live voters = @everyone.count(person => person.standing is :active)
  var is_inviting = false

  <title>"Members"</title>
  <main class="flow">
    <header>
      <hgroup><h1>"Members"</h1><p>"{@voters.with_noun("person", "people")} can vote."</p></hgroup>
      if @me.is_secretary {
        <button class="primary" on.click={@is_inviting = true}>
          <Icon name={icons.user_plus}/>"Invite members"
        </button>
      }
    </header>
    <data_table.Table table={@table} label="Members">
      view cell(person, field) { <Cell person={person} field={field}/> }
    </data_table.Table>
    <data_table.Footer table={@table}/>
    <HistoryTable key={topic} entries={@entries} topic={topic}/>
    if @is_inviting { <InviteDialog on.close={@is_inviting = false}/> }
  </main>
}

fn columns(is_secretary: Bool) -> List<Column> {
  var shown: List<Column> = [
    column("name", "Name"), column("role", "Role"), column("standing", "Status"),
  ]
  if is_secretary {
    shown.extend([column("email", "Email"), data_table.actions_column("Actions")])
  }

  shown
}

view Cell(person: Person, field: Str) {
  match field {
    "name" => <span class="row">
      <Avatar name={person.name}/><span class="member-name">{person.name}</span>
    </span>
    "role" => "{person.role.label}"
    "email" => "{person.email else ""}"
    "standing" => match person.standing {
      :active => <span class="status success">"Can vote"</span>
      :invited => <span class="status warning">"Invited"</span>
      :removed => <span class="status">"Removed"</span>
    }
    else => if person.may_change { <Actions person={person}/> }
  }
}

view Actions(person: Person) {
  <menus.Menu aria-label="Manage {person.name}" class="ghost icon">
    view label() { <Icon name={icons.ellipsis}/> }
    match person.standing {
      :invited => {
        <menus.MenuItem on.click={await invite(person.name, person.email else "")}>
          "Send the invitation again"
        </menus.MenuItem>
        <menus.MenuItem on.click={await Server.people.withdraw(person.id)}>
          "Withdraw the invitation"
        </menus.MenuItem>
      }
      :active => {
        if person.role is :member {
          <menus.MenuItem on.click={await promote(person)}>"Make a secretary"</menus.MenuItem>
        } else {
          <menus.MenuItem on.click={await Server.people.set_role(person.id, :member)}>
            "Make an ordinary member"
          </menus.MenuItem>
        }
        <menus.MenuItem on.click={await remove(person)}>"Remove from the club"</menus.MenuItem>
      }
      :removed => <menus.MenuItem on.click={await Server.people.set_disabled(person.id, false)}>
        "Let back in"
      </menus.MenuItem>
    }
  </menus.Menu>
}

fn invite(name: account.UserName, email: Text) {
  await Server.people.invite(name, email)
  toasts.show("An invitation is on its way to {name}.", kind: :success)
}

fn promote(person: Person) {
  detail = "They'll be able to post and close questions, and to demote or remove any other secretary, including you."
  if await dialog.confirm("Make {person.name} a secretary?", detail, accept: "Promote") {
    await Server.people.set_role(person.id, :secretary)
  }
}

fn remove(person: Person) {
  detail = "They won't be able to sign in. Any ballots that they've already cast still count. Every member will see that you removed them."
  if await dialog.confirm("Remove {person.name}?", detail, accept: "Remove", is_destructive: true) {
    await Server.people.set_disabled(person.id, true)
  }
}

// This stays open after each invitation, since a new club has many to send.
view InviteDialog(on.close) {
  <dialog.Dialog aria-label="Invitations" on.close={on.close()}>
    <form
      on.submit={
        await invite(form)
        form.reset()
        Window.focus("invitee")
      }
    >
      <h2>"Invite a member"</h2>
      <p class="muted">
        "They get an email with a link to choose a password, and a full supply of bonus votes for this year."
      </p>
      <Field label="Their name" id="invitee" name="name" required autocomplete="off"/>
      <Field label="Their email" name="email" type="email" required autocomplete="off"/>
      <footer>
        <button type="button" on.click={on.close()}>"Done"</button>
        <button class="primary">"Invite"</button>
      </footer>
    </form>
  </dialog.Dialog>
}
