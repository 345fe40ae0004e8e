// Scenes run the real main on a simulated network, disk and clock.
import server/scenarios { anonymous, checkpoint }
import ./helpers { as_secretary, joined, mailed_code }  // The first two are for stet eval.
import ./reset

// Starts the server and runs a scene.
pub fn play(scene: fn()) { scenarios.run(main, settings: usual_settings(), scene) }

pub fn play_without_settings(scene: fn()) { scenarios.run(main, scene) }

pub fn play_without_sender(scene: fn()) {
  scenarios.run(
    main,
    settings: usual_settings().filter(it => not it.starts_with("MAIL_FROM=")),
    scene,
  )
}

fn usual_settings() -> List<Text> {
  [
    "ADMIN_EMAIL=secretary@example.com",
    "ADMIN_PASSWORD=a-password",
    "SMTP={scenarios.mail_relay_address("smtp")}",
    "MAIL_FROM=app@example.com",
    "SITE_URL=https://app.example",
  ]
}

// ## Clubs that earlier releases saved

// This one is from before there were quorums and deadlines.
// The build at commit dd9bf18 wrote these on January 8, 2027, for a secretary, Ann and Bo.
// Questions 1 and 2 are closed. Question 3 is open, with "vote by" February 20 and no ballots.
const first_log: [u8] = embed "old_club/state.0"
const second_log: [u8] = embed "old_club/state.1"
const log_end: [u8] = embed "old_club/state.end"

pub const old_question = 3

pub fn play_in_old_club(scene: fn()) { play_on_logs(first_log, second_log, log_end, scene) }

// The build at commit dd132b6 wrote these on January 8, 2027, for a secretary, Ann and Bo. Bo has
// been removed, and Di is only invited. Questions 1 and 2 are open, with no ballots, and with
// binding days of March 14, 2072 and December 31, 9999.
const far_first_log: [u8] = embed "club_with_far_days/state.0"
const far_second_log: [u8] = embed "club_with_far_days/state.1"
const far_log_end: [u8] = embed "club_with_far_days/state.end"

pub fn play_in_club_with_far_days(scene: fn()) {
  play_on_logs(far_first_log, far_second_log, far_log_end, scene)
}

fn play_on_logs(first: [u8], second: [u8], end: [u8], scene: fn()) {
  files: [(Str, [u8])] = [
    ("data/state.0", first),
    ("data/state.1", second),
    ("data/state.end", end),
  ]
  scenarios.run(main, settings: usual_settings(), files: files, () => {
    // A scene can't check a password that the built program hashed.
    for name in ["secretary", "ann"] {
      since = checkpoint()
      anonymous().send(Server.reset.send_link("{name}@example.com"))
      anonymous().send(Server.reset.set_password(mailed_code(name, since), "a-password"))
    }

    scene()
  })
}
