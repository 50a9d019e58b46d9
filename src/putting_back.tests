// Putting back the figures that were last verified, and the time that an edited shift holds for
// them.
import calls { Edit, Seen }
import test_tabs { css }
import server/scenarios { becomes_true, wait }
import ../share/records { Record }
import ../share/reports { Report }
import ./account { signed_in }
import ./act
import ./cast { edit_seen_by, Harbor, last_friday, open_harbor, outsider, seen_by, worked }
import ./main { play }
import ./moves { Move }
import ./restaurants { Details }
import ./shift_lists { Shift }
import ./shifts
import ./standings
import ./reviews { EditedShift }

with scenarios

const loss = worked(last_friday, :dinner, 200, 10)
const flattering = worked(last_friday, :dinner, 200, 1)
const on_thursday = worked("2027-02-25", :dinner, 200, 10)
const put_back_button = "Put back verified figures"

// Gives the id of the Reds' dinner, which has lost to the Blues'.
fn open_with_a_loss() -> (Harbor, Text) {
  harbor = open_harbor()
  _ = harbor.work(harbor.ben, harbor.blues, worked("2027-02-19", :dinner, 300, 6))
  id = harbor.work(harbor.rae, harbor.reds, loss)
  (harbor, id)
}

fn record_of(harbor: Harbor, crew_id: Str) -> Record {
  all = harbor.ben.send(Server.standings.overview(harbor.id, none)).standings
  all.first_where(it => it.crew.id == crew_id)?.record else panic("each crew is listed")
}

test "a loss that its leader edits away counts again when a manager puts it back" with test_tabs {
  play(() => {
    (harbor, id) = open_with_a_loss()
    act.save(harbor.rae, id, flattering)
    expect record_of(harbor, each(harbor.reds, harbor.blues)) == Record {}

    office = harbor.mia.open_tab("/at/{harbor.id}/verify")
    office.click(put_back_button)
    expect office.is_visible("You're all caught up. Nothing is waiting.")
    expect seen_by(harbor.mia, id).value == Shift { id, report: loss, status: :verified }
    expect record_of(harbor, harbor.blues) == Record { wins: 1 }
    expect record_of(harbor, harbor.reds) == Record { losses: 1 }

    address = "/at/{harbor.id}/shifts/{id}"
    office.visit(address)
    expect office.texts(css(".history div")) == [
      "Rae entered 10 of 200 remade, at Friday dinner, Feb 26, 2027.",
      "Mia verified it.",
      "Rae changed it to 1 of 200 remade, at Friday dinner, Feb 26, 2027.",
      "Mia put back 10 of 200 remade, at Friday dinner, Feb 26, 2027.",
    ]

    rival = harbor.ben.open_tab(address)
    expect rival.is_visible("Verified") and not rival.is_visible("History")

    act.save(harbor.rae, id, flattering)
    office.reload()
    office.click(put_back_button)
    expect seen_by(harbor.mia, id).value == Shift { id, report: loss, status: :verified }
  })
}

test "a crew can't take the time that it has moved a verified shift from, but a rival can" {
  play(() => {
    (harbor, id) = open_with_a_loss()
    act.save(harbor.rae, id, on_thursday)
    reason = "Another of your crew's shifts was last verified at that time on that date. It holds that time until it's verified again or removed."
    expect harbor.rae.send(Server.shifts.add(harbor.reds, flattering)) fails e
      and e.message == reason

    lunch_id = harbor.rae.send(Server.shifts.add(harbor.reds, worked(last_friday, :lunch, 100, 3)))
    expect act.save(harbor.rae, lunch_id, flattering) fails e and e.message == reason
    _ = harbor.ben.send(Server.shifts.add(harbor.blues, flattering))

    act.send_back(harbor.mia, id, "It was on Friday.")
    expect harbor.rae.send(Server.shifts.add(harbor.reds, flattering)) fails e
      and e.message == reason
    act.put_back(harbor.mia, id)
    listed = harbor.rae.send(Server.shift_lists.one(id))
    expect listed.shift == Shift { id, report: loss, status: :verified }
      and listed.sent_back is none
    _ = harbor.rae.send(Server.shifts.add(harbor.reds, on_thursday))
  })
}

test "a shift can return to the time that it holds, and lets go once it's verified or removed" {
  play(() => {
    (harbor, id) = open_with_a_loss()
    for report in [on_thursday, loss, on_thursday] { act.save(harbor.rae, id, report) }

    seen = seen_by(harbor.mia, id)
    harbor.mia.send(
      if each(true, false) { Server.reviews.verify(seen) } else { Server.shifts.remove(seen) }
    )
    _ = harbor.rae.send(Server.shifts.add(harbor.reds, flattering))
  })
}

test "figures aren't put back if others have been verified since the manager saw them"
    with test_tabs {
  play(() => {
    (harbor, id) = open_with_a_loss()
    (admin, recounted) = (signed_in("admin"), worked(last_friday, :dinner, 200, 9))
    act.save(harbor.rae, id, flattering)
    office = harbor.mia.open_tab("/at/{harbor.id}/shifts/{id}")
    expect office.has_text(css("main"), "verified as 10 of 200")

    // The server stops a request that's on its way, and the page stops a press that comes after.
    is_on_its_way = each(true, false)
    if is_on_its_way {
      office.set_network(:late_request(2s))
      office.click(put_back_button)
    }

    act.save(harbor.rae, id, recounted)
    act.verify(admin, id)
    act.save(harbor.rae, id, flattering)
    office.set_network(:ok)
    expect becomes_true(15s, () => office.has_text(css("main"), "verified as 9 of 200"))
    if not is_on_its_way { office.click(put_back_button) }
    refusal = if is_on_its_way { "changed since you saw it" } else { "This screen has changed" }
    expect becomes_true(15s, () => office.has_text(css("body"), refusal))
    expect seen_by(harbor.mia, id).value == Shift { id, report: flattering, status: :waiting }

    wait(1s)
    office.click(put_back_button)
    expect office.is_visible("Put back for Reds: 9 of 200 remade, at Friday dinner, Feb 26, 2027.")
    expect seen_by(harbor.mia, id).value == Shift { id, report: recounted, status: :verified }
  })
}

test "only a manager with no hand in a shift puts it back" with test_tabs {
  play(() => {
    (harbor, id) = open_with_a_loss()
    act.save(harbor.rae, id, flattering)
    seen = edit_seen_by(harbor.mia, id)
    expect act.put_back(harbor.rae, id) fails e
      and e.message == "Only a manager can put back a shift's verified figures."

    no_such_shift =
      Seen.of(EditedShift { ..seen.value, shift: Shift { ..seen.value.shift, id: "none" } })
    for stranger in [harbor.ben, outsider("Oz")] {
      for asked in [seen, no_such_shift] {
        expect stranger.send(Server.reviews.put_back(asked)) fails e
          and e.kind is :not_found
          and e.message == "That shift has been removed, or isn't one that you can see."
      }
    }

    harbor.promote_rae()
    expect act.put_back(harbor.rae, id) fails e
      and e.message == "You had a hand in these figures, so another manager has to verify them."
    office = harbor.rae.open_tab("/at/{harbor.id}/verify")
    expect office.texts(css(".ticket button")) == ["Remove", "Send back"]
    act.put_back(harbor.mia, id)
  })
}

test "a shift that hasn't been edited since it was verified has nothing to put back"
    with test_tabs {
  play(() => {
    (harbor, id) = open_with_a_loss()
    expect_nothing_to_put_back(harbor, id, "This shift has already been verified.")

    reason = "This shift has no other verified figures to put back."
    act.send_back(harbor.mia, id)
    expect_nothing_to_put_back(harbor, id, reason)
    expect_nothing_to_put_back(
      harbor,
      harbor.rae.send(Server.shifts.add(harbor.reds, on_thursday)),
      reason,
    )
  })
}

fn expect_nothing_to_put_back(harbor: Harbor, id: Str, reason: Str) {
  office = harbor.mia.open_tab("/at/{harbor.id}/shifts/{id}")
  expect office.is_visible("History") and not office.is_visible(put_back_button)
  expect act.put_back(harbor.mia, id) fails e and e.message == reason
}

test "figures that are put back aren't credited to the leader who changed them" {
  play(() => {
    (harbor, id) = open_with_a_loss()
    roz = harbor.hire("Roz", :leader, harbor.reds)
    act.save(roz, id, flattering)
    act.put_back(harbor.mia, id)
    expect harbor.mia.send(Server.shift_lists.one(id)).entered_by == "Rae"
  })
}

test "after a change of time zone, figures for a day that hasn't begun can only be verified" {
  play(() => {
    harbor = open_harbor()
    monday = worked("2027-03-01", :breakfast, 100, 2)
    red_id = harbor.work(harbor.rae, harbor.reds, monday)
    act.save(harbor.rae, red_id, worked(last_friday, :breakfast, 100, 2))
    blue_id = harbor.ben.send(Server.shifts.add(harbor.blues, monday))

    // It's 23:00 on Feb 28 in Honolulu.
    was = Details { name: "Harbor Road", time_zone: "UTC" }
    change = Edit.of(was, Details { ..was, time_zone: "Pacific/Honolulu" })
    _ = signed_in("admin").send(Server.restaurants.update(harbor.id, change))
    expect act.put_back(harbor.mia, red_id) fails e
      and e.message == "The verified figures can't be put back until their day has begun."
      and e.field is none
    expect act.save(harbor.ben, blue_id, Report { ..monday, remade: 1 }) fails e
      and e.message == "That day hasn't begun yet."
      and e.field == "date"
    act.verify(harbor.mia, blue_id)

    wait(1h)
    act.put_back(harbor.mia, red_id)
    for id in [red_id, blue_id] {
      expect seen_by(harbor.mia, id).value == Shift { id, report: monday, status: :verified }
    }
  })
}

// ## Whatever a leader does

// There are few times and figures, so that a move often meets another shift, or undoes an edit.
type Few = Int where 0 <= it <= 2
data Typed { date: Few, is_lunch: Bool, remade: Few }

fn Typed.report(self) -> Report {
  worked("2027-02-{24 + @date}", if @is_lunch { :lunch } else { :dinner }, 200, 10 - @remade)
}

// Mia may send a shift back, and Rae makes the other moves.
table Deed  | move: Move {
  enter     | :enter
  save      | :save
  remove    | :remove
  send_back | :send_back
}

data Turn { deed: Deed, which: u8, typed: Typed }
type Turns = List<Turn> where it.size <= 16

test "whatever a leader does, a manager can make each result count again as it was" (turns: Turns)
    with test_tabs {
  set_time_limit(5m)
  play(() => {
    (harbor, id) = open_with_a_loss()
    results = [(id, loss), (harbor.work(harbor.rae, harbor.reds, on_thursday), on_thursday)]
    for turn in turns {
      reds = harbor.log_for(harbor.rae)
      chosen = reds[Int(turn.which) % reds.size].shift
      person = if turn.deed is :send_back { harbor.mia } else { harbor.rae }
      turn.deed.move.make(harbor, person, chosen.id, turn.typed.report()) catch e {
        expect e.kind is :invalid | :forbidden
      }
    }

    for (result_id, report) in results {
      now = seen_by(harbor.mia, result_id).value
      if now.status is not :verified {
        office = harbor.mia.open_tab("/at/{harbor.id}/shifts/{result_id}")
        office.click(
          css("button", text: if now.report == report { "Verify" } else { put_back_button })
        )
        office.close()
      }

      expect seen_by(harbor.ben, result_id).value
        == Shift { id: result_id, report, status: :verified }
    }

    expect record_of(harbor, harbor.blues) == Record { wins: 1 }
  })
}
