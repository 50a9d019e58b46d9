import calls { Edit }
import tasks
import test_tabs { css }
import server/scenarios { becomes_true, wait }
import ./act
import ./cast { last_friday, open_harbor, outsider, seen_by, worked }
import ./main { play }
import ./shifts

with scenarios

const dinner = worked(last_friday, :dinner, 200, 9)
const flattering = worked(last_friday, :dinner, 200, 1)
const verify_button = css("button", text: "Verify")

test "only a manager of its restaurant verifies a shift or sends it back, and only once" {
  play(() => {
    harbor = open_harbor()
    seen = seen_by(harbor.mia, harbor.rae.send(Server.shifts.add(harbor.reds, dinner)))
    review = if each(true, false) {
      Server.reviews.verify(seen)
    } else {
      Server.reviews.send_back(seen, "No.")
    }

    expect harbor.rae.send(review) fails e
      and e.message == "Only a manager can verify a shift or send it back."
    expect harbor.ben.send(review) fails e and e.kind is :not_found
    expect outsider("Oz").send(review) fails e and e.kind is :not_found
    harbor.mia.send(review)
    expect harbor.mia.send(review) fails e and e.message.starts_with("This shift has already been")
  })
}

test "a leader who is promoted can't verify what they entered" {
  play(() => {
    harbor = open_harbor()
    id = harbor.rae.send(Server.shifts.add(harbor.reds, dinner))
    harbor.promote_rae()
    expect act.verify(harbor.rae, id) fails e
      and e.message == "You had a hand in these figures, so another manager has to verify them."
    expect harbor.rae.send(Server.reviews.to_do(harbor.id)).is_empty()
  })
}

test "a promoted leader can't verify their figures after another has corrected the date" {
  play(() => {
    harbor = open_harbor()
    misdated = worked("2027-02-19", :dinner, 200, 1)
    id = harbor.rae.send(Server.shifts.add(harbor.reds, misdated))
    roz = harbor.hire("Roz", :leader, harbor.reds)
    act.save(roz, id, flattering)
    harbor.promote_rae()

    expect act.verify(harbor.rae, id) fails e and e.kind is :forbidden
    expect harbor.rae.send(Server.reviews.to_do(harbor.id)).is_empty()
    act.verify(harbor.mia, id)
  })
}

test "changing any part of a shift cancels its verification, but saving it as it was doesn't" {
  play(() => {
    harbor = open_harbor()
    id = harbor.work(harbor.rae, harbor.reds, dinner)
    act.save(harbor.rae, id, dinner)
    expect seen_by(harbor.rae, id).value.status is :verified

    changed = each(
      flattering,
      worked(last_friday, :dinner, 201, 9),
      worked(last_friday, :lunch, 200, 9),
      worked("2027-02-19", :dinner, 200, 9),
    )
    act.save(harbor.rae, id, changed)
    expect seen_by(harbor.rae, id).value.status is :waiting
  })
}

test "the longest note fits in a request" {
  play(() => {
    harbor = open_harbor()
    id = harbor.rae.send(Server.shifts.add(harbor.reds, dinner))
    note = "🍟".repeat(300)
    act.send_back(harbor.mia, id, note)
    expect harbor.rae.send(Server.shift_lists.one(id)).sent_back?.note == note
  })
}

test "however an edit races a verification, the new figures aren't verified" {
  play(() => {
    harbor = open_harbor()
    id = harbor.rae.send(Server.shifts.add(harbor.reds, dinner))
    seen = seen_by(harbor.mia, id)
    _ = simulate(only: [], () => tasks.map_index(2, i => {
      if i == 0 { return harbor.mia.post_call(Server.reviews.verify(seen)) }
      harbor.rae.post_call(Server.shifts.update(id, Edit.of(dinner, flattering)))
    }))

    expect seen_by(harbor.mia, id).value == Shift { id, report: flattering, status: :waiting }
  })
}

test "a verification is saved once, even if the server crashes or its disk fails" {
  play(() => {
    harbor = open_harbor()
    id = harbor.rae.send(Server.shifts.add(harbor.reds, dinner))
    verifying = Server.reviews.verify(seen_by(harbor.mia, id))
    same_call = harbor.mia.with_header("idempotency-key", "first")
    _ = simulate(() => same_call.post_call(verifying))
    same_call.send(verifying)
    expect seen_by(harbor.ben, id).value.status is :verified
  })
}

// ## Through the page

test "a shift is sent back, corrected and verified" with test_tabs {
  play(() => {
    harbor = open_harbor()
    _ = harbor.rae.send(Server.shifts.add(harbor.reds, flattering))
    (office, rae) =
      (harbor.mia.open_tab("/at/{harbor.id}/verify"), harbor.rae.open_tab("/at/{harbor.id}/shifts"))
    expect office.texts(css(".ticket dd")) == ["200", "1", "0.50%"]
    expect office.texts(css(".ticket header"))
      == ["Friday dinner Feb 26, 2027 · entered by Rae Reds"]
    expect office.texts(css(".to-do")) == ["1 to do"] and rae.count(css(".to-do")) == 0
    office.click("Send back")
    office.type("What needs another look?", "The register says 9.")
    office.click("Send it back")
    expect office.count(css(".to-do")) == 0

    expect becomes_true(15s, () => rae.texts(css(".to-do")) == ["1 to do"])
    rae.click("Check Friday dinner, Feb 26, 2027")
    expect rae.is_visible(
      "Sent back as 1 of 200 remade, at Friday dinner, Feb 26, 2027: “The register says 9.”"
    )
    rae.click("Edit")
    remade = each("9", "1")
    rae.type("Orders remade", remade)
    rae.click("Save")

    expect becomes_true(15s, () => office.count(css(".to-do")) == 1)
    expect office.texts(css(".ticket dd"))[1] == remade
    office.click(verify_button)
    expect office.has_text(css("body"), "This screen has changed")
    wait(1s)
    office.click(verify_button)
    expect office.is_visible("You're all caught up. Nothing is waiting.")
    expect becomes_true(15s, () => rae.texts(css("hgroup .badge")) == ["Verified"])
  })
}

test "a manager is shown what a shift said when it was last verified" with test_tabs {
  play(() => {
    harbor = open_harbor()
    id = harbor.work(harbor.rae, harbor.reds, dinner)
    act.save(harbor.rae, id, flattering)
    office = harbor.mia.open_tab("/at/{harbor.id}/verify")
    expect office.is_visible(
      "Edited since it was verified as 9 of 200 remade, at Friday dinner, Feb 26, 2027."
    )
  })
}

test "figures that change as the manager presses Verify aren't verified" with test_tabs {
  play(() => {
    harbor = open_harbor()
    id = harbor.rae.send(Server.shifts.add(harbor.reds, dinner))
    office = harbor.mia.open_tab("/at/{harbor.id}/verify")
    office.set_network(:late_request(2s))
    office.click(verify_button)
    act.save(harbor.rae, id, flattering)
    expect becomes_true(15s, () => office.has_text(css("body"), "changed since you saw it"))
    expect seen_by(harbor.mia, id).value.status is :waiting
  })
}

test "a double click doesn't also verify the next shift, and a lost reply is no error"
    with test_tabs {
  play(() => {
    harbor = open_harbor()
    _ = harbor.ben.send(Server.shifts.add(harbor.blues, dinner))
    _ = harbor.rae.send(Server.shifts.add(harbor.reds, worked(last_friday, :lunch, 100, 3)))
    office = harbor.mia.open_tab("/at/{harbor.id}/verify")
    office.set_network(each(:ok, :lost_reply(1)))
    office.double_click(css(".ticket:first-child .primary"))
    expect becomes_true(
      45s,
      () => office.is_visible("Verified for Reds: Friday lunch, Feb 26, 2027."),
    )
    expect office.texts(css(".ticket strong")) == ["Friday dinner"]
  })
}

test "a leader who types a manager's address is told why they can't have it" with test_tabs {
  play(() => {
    harbor = open_harbor()
    tab = harbor.rae.open_tab("/")
    expect tab.texts(css("header nav a")) == ["Standings", "The week", "Rounds", "Shifts"]
    tab.visit("/at/{harbor.id}/verify")
    expect tab.is_visible("Only a manager can do that.")
    expect tab.count(css("main")) == 1
  })
}
