// A manager's note stays in sight until its shift is next verified.
import test_tabs { BrowserTab, css }
import server/scenarios { wait }
import ../share/reports { Report }
import ./act
import ./cast { last_friday, open_harbor, seen_by, worked }
import ./main { play }
import ./moves { Move }
import ./shifts

with scenarios, test_tabs

const dinner = worked(last_friday, :dinner, 100, 9)

fn notes_in(tab: BrowserTab, place: Str) -> List<Text> { tab.texts(css("{place} .alert.danger")) }

test "a note that arrives while Edit is open is shown there, and stays until it's verified" {
  play(() => {
    harbor = open_harbor()
    id = harbor.rae.send(Server.shifts.add(harbor.reds, dinner))
    address = "/at/{harbor.id}/shifts/{id}"
    phone = harbor.rae.open_tab(address)
    phone.resize(390, 800)
    phone.click("Edit")
    phone.type("Orders remade", "8")
    act.send_back(harbor.mia, id, "Served is wrong")
    wait(3s)

    note = "Sent back as 9 of 100 remade, at Friday dinner, Feb 26, 2027: “Served is wrong”"
    expect notes_in(phone, "dialog") == [note] and phone.value("Orders remade") == "8"
    phone.click("Save")
    expect phone.count(css("dialog")) == 0 and notes_in(phone, "main") == [note]

    office = harbor.mia.open_tab("/at/{harbor.id}/verify")
    expect office.texts(css("main > .tickets dd")) == ["100", "8", "8.00%"]
    expect notes_in(office, "main > .tickets") == [note]
    office.visit(address)
    expect notes_in(office, "main") == [note]
    rival = harbor.ben.open_tab(address)
    expect rival.is_visible("That shift has been removed, or isn't one that you can see.")

    office.click(css("button", text: "Verify"))
    wait(3s)
    for tab in [office, phone] {
      expect notes_in(tab, "main") == [] and tab.has_text(css(".history"), "“Served is wrong”")
    }

    rival.reload()
    expect rival.is_visible("Verified") and not rival.received_text().contains("Served is wrong")

    act.save(harbor.rae, id, worked(last_friday, :dinner, 100, 7))
    office.visit("/at/{harbor.id}/verify")
    expect office.count(css(".ticket")) == 1
    expect notes_in(office, "main") == [] and notes_in(phone, "main") == []
  })
}

test "the Shifts screen shows a note to the crew's leader alone, until they save the shift" {
  play(() => {
    harbor = open_harbor()
    rob = harbor.hire("Rob", :member, harbor.reds)
    id = harbor.rae.send(Server.shifts.add(harbor.reds, dinner))
    act.send_back(harbor.mia, id, "Count again")
    logs = [harbor.rae, harbor.mia, rob].map(person => person.open_tab("/at/{harbor.id}/shifts"))
    own_screen = rob.open_tab("/at/{harbor.id}/shifts/{id}")
    reminder = "Check Friday dinner, Feb 26, 2027. It was sent back: “Count again”"
    note = "Sent back as 9 of 100 remade, at Friday dinner, Feb 26, 2027: “Count again”"
    expect logs.map(tab => notes_in(tab, "main")) == [[reminder], [], []]
    expect notes_in(own_screen, "main") == [note]

    act.save(harbor.rae, id, dinner)
    wait(3s)
    expect logs.map(tab => notes_in(tab, "main")) == [[], [], []]
    expect own_screen.is_visible("Waiting") and notes_in(own_screen, "main") == [note]
  })
}

// ## Whatever becomes of the shift

type Few = Int where 0 <= it <= 1
data Typed { date: Few, is_lunch: Bool, remade: Few }

fn Typed.report(self) -> Report {
  worked("2027-02-{25 + @date}", if @is_lunch { :lunch } else { :dinner }, 100, 8 + @remade)
}

// Rae saves the shift, and Mia reviews it.
table Deed  | move: Move {
  save      | :save
  send_back | :send_back
  verify    | :verify
  put_back  | :put_back
}

data Turn { deed: Deed, typed: Typed }

test "the latest note since a shift was verified is shown with it, and never to a rival" (
  turns: [Turn; 10],
) {
  set_time_limit(15m)
  play(() => {
    harbor = open_harbor()
    id = harbor.work(harbor.rae, harbor.reds, dinner)
    address = "/at/{harbor.id}/shifts/{id}"
    (queue, office) = (harbor.mia.open_tab("/at/{harbor.id}/verify"), harbor.mia.open_tab(address))
    (editor, rival) = (harbor.rae.open_tab(address), harbor.ben.open_tab(address))
    editor.click("Edit")

    var expected = List<Text>()
    for i, turn in turns {
      (note, was) = ("Recount {i}", seen_by(harbor.mia, id).value.report)
      person = if turn.deed is :save { harbor.rae } else { harbor.mia }
      turn.deed.move.make(harbor, person, id, turn.typed.report(), note) catch e {
        expect e.kind is :forbidden
        continue
      }

      occasion = "{was.slot().label()}, Feb {was.date.day}, 2027"
      match turn.deed {
        :send_back =>
          expected = ["Sent back as {was.remade} of 100 remade, at {occasion}: “{note}”"]
        :verify | :put_back => expected.clear()
        :save => {}
      }

      wait(3s)
      expect notes_in(queue, ".ticket") == expected and notes_in(office, "main") == expected
      expect notes_in(editor, "dialog") == expected
    }

    expect not rival.received_text().contains("Recount")
  })
}
