// Starts the server, which embeds the built page. Its settings are HOST, PORT, HOSTS, DATA,
// STET_BEHIND_PROXY, ADMIN_EMAIL, ADMIN_PASSWORD and those in mail_settings.stet.

import cores
import settings
import system
import server/backend
import server/built_page
import server/compression
import server/config
import server/earlier_pages
import server/http
import server/members
import server/password_reset
import server/private_rows
import server/saved_state
import ./access
import ./agenda
import ./ballots
import ./deadlines
import ./people
import ./reminders
import ./routes
import ./secrecy  // so that its claims are proved
import ./state { database }

// These are the only ways to look inside a ballot or a supply. The first gives a member their own,
// and the others keep the books and return nothing.
claim never uses private_rows.read_as except [
  access.own,
  state.State.cast,
  state.State.withdraw,
  state.State.move_bonus,
  state.State.close,
  state.State.cancel,
  state.State.rules,
  state.State.invariants,
]

// Any other caller could close a copy of the State to see the totals early, or try votes in someone
// else's name to find out what they have left.
claim never uses state.State.cast except [ballots.cast]
claim never uses state.State.withdraw except [ballots.withdraw]
claim never uses state.State.move_bonus except [ballots.move_bonus]
claim never uses state.State.close except [agenda.close, deadlines.close]
claim never uses state.State.cancel except [agenda.cancel]

// Who has voted decides who is reminded, and nothing else.
claim never uses state.State.has_voted except [reminders.send_all]

// The rules can't see the accounts, so each of these is only done where it's put in the history.
claim never uses password_reset.invite except [people.Invitation.save]
claim never uses members.withdraw_invitation except [people.withdraw]
claim never uses members.disable except [people.set_disabled]
claim never uses members.enable except [people.set_disabled]

fn main() {
  system.private_file_modes()  // so that this machine's other users can't read what it saves
  host = settings.host("HOST") else "127.0.0.1"
  port = settings.port("PORT") else 8080
  routes.config().validate(host)  // so that a bad setting stops it before it upgrades the data
  var page = built_page.load()
  with saved_state.Store = database.open(state.store_options) {
    // After a deploy, a returning visitor then downloads only what has changed in the scripts.
    earlier_pages.remember(edit page, database.upload_folder().path)
    people.add_first_secretary()

    // Up to four cores serve requests. They share what's provided above, and each has its own
    // copy of anything that's created inside this call (stet doc SERVICE.cores).
    cores.each(config.core_count(port), _ => {
      http.serve(
        host,
        port,
        routes.config(),
        routes.identify,
        backend.error_response,
        store: database.upkeep(),
        router => {
          routes.add(edit router)

          router.public_page("GET /*", page)
          router.health("/healthz", () => true)
        },
        order: compression.Gzipped(),
      )
    })
  }
}
