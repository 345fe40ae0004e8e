// Where a secretary names the club, and sets its year, its supply of bonus votes and its quorum.
import editing { Draft }
import locale
import widgets/toasts
import ../../src/club { Overview }
import ../../src/club_year { Month }
import ./layout { Field, SecretaryOnly }

view SettingsScreen() at "/settings" in SecretaryOnly {
  live overview = await Server.club.overview()

  <title>"Club settings"</title>
  <hgroup>
    <h1>"Club settings"</h1>
    <p>
      "This is the year {@overview.year}. The next starts on {locale.date(@overview.renews_on, :long)}."
    </p>
  </hgroup>
  <SettingsForm overview={@overview}/>
}

view SettingsForm(overview: Overview) {
  var draft = Draft.of(overview.settings)

  // The first question locks the month, so take back a choice that hadn't been saved by then.
  task restore_month {
    run while overview.has_questions

    @draft.first_month.set(overview.settings.first_month)
  }

  <form
    class="card"
    edits={edit @draft}
    key="settings"
    on.submit={
      await Server.club.change_settings(form)
      toasts.show("The settings have been saved.", kind: :success)
    }
  >
    <Field label="Club name" value={edit @draft.name} required/>
    <Field
      label="Bonus votes for each member, each year"
      hint={allowance_hint(overview)}
      type="number"
      value={edit @draft.allowance}
      required
    />
    <Field
      label="Quorum, in percent"
      hint="A question needs ballots from this share of the people who can vote when it's posted, rounded up. 0 means no quorum. A change applies only to questions that are posted after it, and every member will see that you made it."
      type="number"
      value={edit @draft.quorum}
      required
    />
    <div>
      <label>
        "The club's year starts in"
        <select value={edit @draft.first_month} disabled={overview.has_questions}>
          for month in Month.all { <option value={month.name}>{month.label}</option> }
        </select>
      </label>
      <small class="hint">
        "Supplies are renewed on the first day of that month. The club's first question fixes it for good."
      </small>
    </div>
    <footer><button class="primary">"Save settings"</button></footer>
  </form>
}

fn allowance_hint(overview: Overview) -> Text {
  match overview.fixed_allowance {
    some(fixed) =>
      "The supply for {overview.year} is fixed at {fixed}, so a change applies from next year."
    none =>
      "Keep it small, so that members have to choose. Try half as many as you expect questions."
  }
}
