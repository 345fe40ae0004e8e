// Moving bonus votes through the page.
import test_tabs { BrowserTab, css }
import server/scenarios { becomes_true, checkpoint, kill, start, wait }
import ./helpers { Club, Mishap, about_to_move, ballots_on, club_of_five, left, vote }
import ./main { play }

const offer = "Move bonus votes here"

fn preview(tab: BrowserTab) -> List<Text> { tab.texts(css(".after > span")) }

test "a member with none left moves two bonus votes, after seeing how both ballots will read"
    with scenarios, test_tabs {
  play(() => {
    ann = club_of_five(open_questions: 5).ann
    vote(ann, 1, :yes, bonus: 5)
    tab = ann.open_tab("/questions/2")
    expect not tab.is_visible(offer)
    for label in ["No", "Seal my ballot", offer, "5 bonus votes"] { tab.click(label) }
    expect tab.texts(css(".amount")) == ["+1", "+2", "+3", "+4", "+5"]
    expect preview(tab) == ["Buy a boat?", "Yes", "Raise dues?", "No + 5 bonus votes"]
    tab.click("Keep them as they are")
    expect tab.count(css("dialog")) == 0 and ballots_on(ann, [1, 2]) == "Yes +5, No"

    for label in [offer, "2 bonus votes"] { tab.click(label) }
    expect preview(tab)
      == ["Buy a boat?", "Yes + 3 bonus votes", "Raise dues?", "No + 2 bonus votes"]
    tab.click("Confirm the move")
    expect tab.is_visible("You've moved 2 bonus votes here.") and tab.count(css("dialog")) == 0
    expect tab.texts(css(".vote")) == ["No + 2 bonus votes"] and tab.is_visible("0 of 5 left")
    expect ballots_on(ann, [1, 2]) == "Yes +3, No +2"

    // Her own move isn't taken for a change that was made elsewhere.
    for label in [offer, "3 bonus votes", "Confirm the move"] { tab.click(label) }
    expect ballots_on(ann, [1, 2]) == "Yes, No +5" and not tab.is_visible(offer)
    tab.click("Withdraw it")
    expect ballots_on(ann, [1, 2]) == "Yes, none"
  })
}

test "the page lists the questions that hold my bonus votes, and with none offers no move"
    with scenarios, test_tabs {
  play(() => {
    Club { ann, bo, .. } = club_of_five(open_questions: 5)
    vote(ann, 1, :yes, bonus: 2)
    vote(ann, 2, :no, bonus: 1)
    vote(ann, 3, :yes)
    vote(ann, 4, :abstain)
    for number in [1, 2] { vote(bo, number, :yes) }
    for (member, number) in [(ann, 4), (ann, 5), (bo, 1), (bo, 2)] {
      expect not member.open_tab("/questions/{number}").is_visible(offer)
    }

    tab = ann.open_tab("/questions/1")
    tab.click(offer)
    expect tab.texts(css(".source")) == ["Raise dues? Question 2 holds 1 bonus vote"]

    tab.visit("/questions/3")
    tab.click(offer)
    expect tab.texts(css(".source"))
      == ["Buy a boat? Question 1 holds 2 bonus votes", "Raise dues? Question 2 holds 1 bonus vote"]
    expect tab.is_disabled("Confirm the move")

    // The number that suited the first question is too many for the second.
    tab.click(css(".source", showing: "Buy a boat?"))
    tab.click("2 bonus votes")
    tab.click(css(".source", showing: "Raise dues?"))
    expect tab.texts(css(".amount")) == ["+1"]
    expect preview(tab) == ["Raise dues?", "No", "Paint the shed?", "Yes + 1 bonus vote"]
    tab.click("Confirm the move")
    expect ballots_on(ann, [1, 2, 3]) == "Yes +2, No, Yes +1"
  })
}

test "a move that's overtaken on its way is refused, and the page says why"
    with scenarios, test_tabs {
  mishap = Mishap.all[each(0..Mishap.all.size)]
  play(() => {
    club = about_to_move()
    tab = club.ann.open_tab("/questions/2")
    tab.click(offer)
    tab.set_network(:late_request(2s))
    tab.click("Confirm the move")
    club.suffer(mishap)
    expect becomes_true(10s, () => tab.has_text(css("body"), mishap.reason))
    expect ballots_on(club.ann, [1, 2]) == mishap.ballots and left(club.ann) == mishap.left
  })
}

test "so is one whose dialog was open as the page heard of the change" with scenarios, test_tabs {
  mishap: Mishap = each(:fewer_on_first, :second_flipped, :first_closed, :first_canceled)
  play(() => {
    club = about_to_move()
    tab = club.ann.open_tab("/questions/2")
    tab.click(offer)
    club.suffer(mishap)
    wait(15s)
    tab.click("Confirm the move")
    expect tab.has_text(css("dialog"), mishap.reason) and tab.is_disabled("Confirm the move")
    tab.click("Look again")
    expect ballots_on(club.ann, [1, 2]) == mishap.ballots and left(club.ann) == mishap.left

    // If there's still a move to make, it's offered with the ballots as they are now.
    (giving, receiving) = match mishap {
      :fewer_on_first => ("Yes + 2 bonus votes", "No + 1 bonus vote")
      :second_flipped => ("Yes + 3 bonus votes", "Yes + 1 bonus vote")
      else => {
        expect not tab.is_visible(offer)
        return
      }
    }

    tab.click(offer)
    expect preview(tab) == ["Buy a boat?", giving, "Raise dues?", receiving]
    tab.click("Confirm the move")
    expect tab.texts(css(".vote")) == [receiving] and not tab.has_text(css("body"), mishap.reason)
  })
}

test "a move is made once, whatever the network does, and lasts" with scenarios, test_tabs {
  play(() => {
    ann = about_to_move().ann
    tab = ann.open_tab("/questions/2")
    tab.click(offer)
    tab.set_network(each(:lost_request(1), :lost_reply(1), :repeat(5s)))
    tab.click("Confirm the move")
    expect becomes_true(45s, () => tab.is_visible("You've moved 1 bonus vote here."))
    wait(45s)
    expect tab.texts(css(".vote")) == ["No + 1 bonus vote"]
    expect ballots_on(ann, [1, 2]) == "Yes +3, No +1"
    kill()
    start([])
    expect ballots_on(ann, [1, 2]) == "Yes +3, No +1" and left(ann) == 1
  })
}

// What each page is sent in 40 seconds. Even an idle one is told every 25 that nothing is new, so
// this starts just after that.
fn sent_while(tabs: [BrowserTab], act: fn()) -> List<Text> {
  size = tabs[0].received_text().size
  expect becomes_true(30s, () => tabs[0].received_text().size > size)
  wait(2s)
  (earlier, end) = (tabs.map(it => it.received_text().size), checkpoint().at + 40_000)
  act()
  wait(Duration.from_ms(end - checkpoint().at))
  List.filled_by(tabs.size, i => Text(tabs[i].received_text()[earlier[i]..]))
}

test "other people's open pages are sent nothing of a move, even one that's sent twice"
    with scenarios, test_tabs {
  play(() => {
    Club { secretary, ann, bo, .. } = about_to_move()
    onlookers = [bo.open_tab("/"), bo.open_tab("/questions/1"), secretary.open_tab("/questions/2")]
    tab = ann.open_tab("/questions/2")
    tab.click(offer)
    when_idle = sent_while(onlookers, () => {})
    (screens, since) = (onlookers.map(it => it.screen()), checkpoint())

    tab.set_network(:lost_reply(1))
    expect sent_while(onlookers, () => tab.click("Confirm the move")) == when_idle
    expect ballots_on(ann, [1, 2]) == "Yes +3, No +1"
    expect onlookers.map(it => it.screen()) == screens
    expect since.log_lines().is_empty() and since.outgoing_calls("MAIL").is_empty()
  })
}
