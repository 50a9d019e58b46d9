// Which of a manager's presses are stopped because someone else has changed their screen.
import test_tabs { BrowserTab, css }
import server/scenarios { wait }
import ../share/reports { Report }
import ./account { signed_in }
import ./act
import ./cast { Harbor, last_friday, open_airport, open_harbor, seen_by, worked }
import ./main { play }
import ./moves { Move }
import ./reviews
import ./shift_lists { Shift }
import ./shifts

with scenarios, test_tabs

const checked = worked(last_friday, :dinner, 100, 9)
const flattering = worked(last_friday, :dinner, 100, 0)
const earlier = worked("2027-02-25", :dinner, 100, 0)

const first_verify = css(".ticket:first-child .primary")
const first_send_back = css(".ticket:first-child button", text: "Send back")
const verify_button = css("button", text: "Verify")
const put_back_button = "Put back verified figures"
const warning = "This screen has changed"

fn is_warned(tab: BrowserTab) -> Bool { tab.has_text(css("body"), warning) }

fn send_back_from(office: BrowserTab, button: Str) {
  office.click(button)
  office.type("What needs another look?", "Mia says no.")
  office.click("Send it back")
}

fn queued_ids(harbor: Harbor) -> List<Text> {
  harbor.mia.send(Server.reviews.queue(harbor.id)).map(listed => listed.shift.id)
}

test "a ticket that takes the spot of the one that was checked isn't verified at the first press" {
  play(() => {
    harbor = open_harbor()
    red_id = harbor.rae.send(Server.shifts.add(harbor.reds, checked))
    office = harbor.mia.open_tab("/at/{harbor.id}/verify")
    blue_id = harbor.ben.send(Server.shifts.add(harbor.blues, earlier))
    wait(each(3s, 1h))
    office.click(first_verify)
    expect queued_ids(harbor) == [blue_id, red_id] and is_warned(office)

    wait(1s)
    office.click(first_verify)
    expect queued_ids(harbor) == [red_id] and not is_warned(office)
    expect seen_by(harbor.mia, blue_id).value.status is :verified
  })
}

test "nor is a shift that's entered in place of one that was removed" {
  play(() => {
    harbor = open_harbor()
    id = harbor.rae.send(Server.shifts.add(harbor.reds, checked))
    office = harbor.mia.open_tab("/at/{harbor.id}/verify")
    act.remove(harbor.rae, id)
    new_id = harbor.rae.send(Server.shifts.add(harbor.reds, flattering))
    wait(3s)
    office.click(first_verify)
    expect queued_ids(harbor) == [new_id] and is_warned(office)
  })
}

test "nor is an edit that puts Verify where Send back was, and it can still be put back" {
  play(() => {
    (harbor, report) = (open_harbor(), worked(last_friday, :dinner, 100, 3))
    id = harbor.work(harbor.ben, harbor.blues, report)
    office = harbor.mia.open_tab("/at/{harbor.id}/shifts/{id}")
    act.save(harbor.ben, id, flattering)
    wait(3s)
    office.click(verify_button)
    expect queued_ids(harbor) == [id] and is_warned(office)

    wait(1s)
    office.click(put_back_button)
    expect seen_by(harbor.mia, id).value == Shift { id, report, status: :verified }
  })
}

test "a manager's own actions stop nothing, and nor does another restaurant's shift" {
  play(() => {
    (harbor, airport) = (open_harbor(), open_airport())
    ids = [24, 25, 26].map(day => {
      harbor.rae.send(Server.shifts.add(harbor.reds, worked("2027-02-{day}", :dinner, 100, 9)))
    })

    office = harbor.mia.open_tab("/at/{harbor.id}/verify")
    _ = airport.jo.send(Server.shifts.add(airport.jets, earlier))
    wait(3s)
    office.click(first_verify)
    wait(3s)
    send_back_from(office, first_send_back)
    wait(3s)
    office.click(css("main > .tickets .primary"))
    expect ids.map(id => seen_by(harbor.mia, id).value.status) == [:verified, :sent_back, :verified]
  })
}

test "a manager's other tab counts as someone else, but a reload or a crew's new name stops nothing" {
  play(() => {
    harbor = open_harbor()
    ids = [21, 22, 23, 24, 25, 26].map(day => {
      harbor.rae.send(Server.shifts.add(harbor.reds, worked("2027-02-{day}", :dinner, 100, 9)))
    })

    address = "/at/{harbor.id}/verify"
    (first, second) = (harbor.mia.open_tab(address), harbor.mia.open_tab(address))
    first.click(first_verify)
    wait(3s)
    second.click(first_verify)
    expect queued_ids(harbor) == ids[1..] and is_warned(second)
    wait(1s)
    second.click(first_verify)
    expect queued_ids(harbor) == ids[2..]

    wait(3s)
    first.reload()
    first.click(first_verify)
    expect queued_ids(harbor) == ids[3..] and not is_warned(first)

    harbor.rename_reds(signed_in("admin"), "Rubies")
    wait(3s)
    expect first.texts(css(".ticket header")).map(it => it.ends_with("Rubies")) == [true; 3]
    first.click(first_verify)
    expect queued_ids(harbor) == ids[4..] and not is_warned(first)
  })
}

// Rae's shift is the first ticket on Mia's screen, and Ben's is the second.
fn open_two_tickets(harbor: Harbor) -> (BrowserTab, Text, Text) {
  red_id = harbor.rae.send(Server.shifts.add(harbor.reds, earlier))
  blue_id = harbor.ben.send(Server.shifts.add(harbor.blues, checked))
  (harbor.mia.open_tab("/at/{harbor.id}/verify"), red_id, blue_id)
}

test "a double press is one press, so its second half doesn't verify what the first was kept from" {
  play(() => {
    harbor = open_harbor()
    (office, red_id, blue_id) = open_two_tickets(harbor)
    act.save(harbor.ben, blue_id, flattering)
    wait(3s)
    if each(true, false) {
      office.double_click(first_verify)
    } else {
      for _ in 0..2 { office.press_in(first_verify, "enter") }
    }

    wait(1s)
    expect queued_ids(harbor) == [red_id, blue_id] and is_warned(office)
    office.click(first_verify)
    expect queued_ids(harbor) == [blue_id]
  })
}

test "a change still stops a press after it has been undone, or if the tab was hidden" {
  play(() => {
    harbor = open_harbor()
    (office, _, blue_id) = open_two_tickets(harbor)
    is_undone = each(true, false)
    if not is_undone { office.hide() }
    act.save(harbor.ben, blue_id, flattering)
    wait(3s)
    if is_undone { act.save(harbor.ben, blue_id, checked) } else { office.show() }

    wait(3s)
    office.click(first_verify)
    expect queued_ids(harbor).size == 2 and is_warned(office)
  })
}

test "on a bad network, a manager's own change is still told from someone else's" {
  play(() => {
    harbor = open_harbor()
    (office, _, blue_id) = open_two_tickets(harbor)
    office.set_network(each(:lost_request(1), :lost_reply(1), :late_reply(1s), :repeat(1s)))
    office.click(first_verify)
    is_edited = each(true, false)
    if is_edited { act.save(harbor.ben, blue_id, flattering) }

    wait(10s)
    office.click(first_verify)
    expect is_warned(office) == is_edited
    expect queued_ids(harbor) == if is_edited { [blue_id] } else { [] }
  })
}

test "an edit of the very shift that's being verified or sent back isn't taken for one's own" {
  play(() => {
    harbor = open_harbor()
    (office, red_id, blue_id) = open_two_tickets(harbor)
    office.set_network(:late_reply(1s))
    if each(true, false) {
      office.click(first_verify)
    } else {
      send_back_from(office, first_send_back)
    }

    act.save(harbor.rae, red_id, Report { ..earlier, served: 99 })
    wait(10s)
    office.click(first_verify)
    expect queued_ids(harbor) == [red_id, blue_id] and is_warned(office)
  })
}

test "nor is another manager's verifying it first" {
  play(() => {
    harbor = open_harbor()
    max = harbor.hire("Max", :manager, none)
    (office, red_id, blue_id) = open_two_tickets(harbor)
    office.set_network(:late_request(1s))
    office.click(first_verify)
    act.verify(max, red_id)
    wait(10s)
    office.click(first_verify)
    expect queued_ids(harbor) == [blue_id] and is_warned(office)
  })
}

test "a press that the server stops is the next press, so pressing again works" {
  play(() => {
    harbor = open_harbor()
    (office, red_id, blue_id) = open_two_tickets(harbor)
    office.set_network(:late_request(1s))
    office.click(first_verify)
    edited = Report { ..earlier, served: 99 }
    act.save(harbor.rae, red_id, edited)
    wait(3s)
    expect queued_ids(harbor) == [red_id, blue_id]
    expect office.has_text(css("body"), "changed since you saw it")
    office.click(first_verify)
    expect seen_by(harbor.mia, red_id).value
      == Shift { id: red_id, report: edited, status: :verified }
  })
}

test "one change stops one press, even if the manager goes on to send that shift back" {
  play(() => {
    harbor = open_harbor()
    id = harbor.ben.send(Server.shifts.add(harbor.blues, checked))
    office = harbor.mia.open_tab("/at/{harbor.id}/shifts/{id}")
    act.save(harbor.ben, id, flattering)
    for _ in 0..each(1, 2) {
      wait(3s)
      office.click(verify_button)
    }

    wait(3s)
    press(office, "Send back", :send_back)
    expect seen_by(harbor.mia, id).value.status is :sent_back
  })
}

// ## Whatever anyone does

// There are few times and figures, so that a move often reorders the tickets or undoes an edit.
type Few = Int where 0 <= it <= 2
data Typed { date: Few, remade: Few }

fn Typed.report(self) -> Report { worked("2027-02-{22 + 2 * @date}", :dinner, 100, @remade) }

table Button | label: Str                  | move: Move {
  verify     | "Verify"                    | :verify
  put_back   | "Put back verified figures" | :put_back
  send_back  | "Send back"                 | :send_back
  remove     | "Remove"                    | :remove
}

// Rae enters and saves, and Max decides. Mia presses buttons on her open screen.
type Deed = enter | save | decide(Button) | press(Button)
data Turn { deed: Deed, which: Few, typed: Typed }
type Turns = [Turn; 14]

fn Deed.move(self) -> Move {
  match self {
    :enter => :enter
    :save => :save
    :decide(button) | :press(button) => button.move
  }
}

fn press(office: BrowserTab, target: Str, button: Button) {
  if button is :send_back { send_back_from(office, target) } else { office.click(target) }
  if button is :remove { office.click("Remove it") }
  wait(1s)
  if office.is_visible("Cancel") { office.click("Cancel") }
}

test "Verify or Put back is stopped just when someone else has changed the screen since the last" (
  turns: Turns,
  is_own_screen: Bool,
) {
  set_time_limit(15m)
  play(() => {
    harbor = open_harbor()
    max = harbor.hire("Max", :manager, none)
    first_id = harbor.work(harbor.rae, harbor.reds, checked)
    act.save(harbor.rae, first_id, flattering)
    _ = harbor.rae.send(Server.shifts.add(harbor.reds, earlier))
    path = if is_own_screen { "shifts/{first_id}" } else { "verify" }
    office = harbor.mia.open_tab("/at/{harbor.id}/{path}")

    var has_changed = false
    for turn in turns {
      before = harbor.log_for(harbor.mia)
      if not before.any(it => not is_own_screen or it.shift.id == first_id) { return }
      id = before[turn.which % before.size].shift.id
      :press(button) = turn.deed else {
        person = if turn.deed is :decide(_) { max } else { harbor.rae }
        turn.deed.move().make(harbor, person, id, turn.typed.report()) catch e {
          expect e.kind is :invalid | :forbidden
        }

        is_on_screen = not is_own_screen or (id == first_id and turn.deed is not :enter)
        if is_on_screen and harbor.log_for(harbor.mia) != before { has_changed = true }
        wait(3s)
        continue
      }

      place = if is_own_screen { "main" } else { ".ticket:has(a[href$=\"{id}\"])" }
      target = css("{place} button", text: button.label)
      if office.count(target) == 0 { continue }
      press(office, target, button)
      if button is :verify | :put_back {
        expect is_warned(office) == has_changed
          and (harbor.log_for(harbor.mia) == before) == has_changed
        has_changed = false
      }
    }
  })
}
