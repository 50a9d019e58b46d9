// A leader can't make a bad result vanish.
import calls { Edit }
import test_tabs { css }
import server/scenarios
import ../share/records { Record }
import ../share/reports { Report }
import ./cast { Harbor, last_friday, open_harbor, seen_by, worked }
import ./main { play }
import ./shift_lists { Shift }
import ./shifts
import ./standings

with scenarios

const loss = worked(last_friday, :dinner, 200, 10)
const flattering = worked(last_friday, :dinner, 200, 1)
const on_thursday = worked("2027-02-25", :dinner, 200, 10)
const put_back_button = "Put back verified figures"

// Gives the id of the Reds' dinner, which has lost to the Blues'.
fn open_with_a_loss() -> (Harbor, Text) {
  harbor = open_harbor()
  _ = harbor.work(harbor.ben, harbor.blues, worked("2027-02-19", :dinner, 300, 6))
  id = harbor.work(harbor.rae, harbor.reds, loss)
  (harbor, id)
}

fn rae_edits(harbor: Harbor, id: Str, report: Report) {
  saved = seen_by(harbor.rae, id).value.report
  _ = harbor.rae.send(Server.shifts.update(id, Edit.of(saved, report)))
}

fn record_of(harbor: Harbor, crew_id: Str) -> Record {
  all = harbor.ben.send(Server.standings.overview(harbor.id, none)).standings
  all.first_where(it => it.crew.id == crew_id)?.record else panic("each crew is listed")
}

test "a loss that its leader edits away counts again when a manager puts it back" with test_tabs {
  play(() => {
    (harbor, id) = open_with_a_loss()
    rae_edits(harbor, id, flattering)
    expect record_of(harbor, each(harbor.reds, harbor.blues)) == Record {}

    office = harbor.mia.open_tab("/at/{harbor.id}/verify")
    office.click(put_back_button)
    expect office.is_visible("You're all caught up. Nothing is waiting.")
    expect seen_by(harbor.mia, id).value == Shift { id, report: loss, status: :verified }
    expect record_of(harbor, harbor.blues) == Record { wins: 1 }
    expect record_of(harbor, harbor.reds) == Record { losses: 1 }

    address = "/at/{harbor.id}/shifts/{id}"
    office.visit(address)
    expect office.texts(css(".history div")) == [
      "Rae entered 10 of 200 remade, at Friday dinner, Feb 26, 2027.",
      "Mia verified it.",
      "Rae changed it to 1 of 200 remade, at Friday dinner, Feb 26, 2027.",
      "Mia put back 10 of 200 remade, at Friday dinner, Feb 26, 2027.",
    ]

    rival = harbor.ben.open_tab(address)
    expect rival.is_visible("Verified") and not rival.is_visible("History")

    rae_edits(harbor, id, flattering)
    office.reload()
    office.click(put_back_button)
    expect seen_by(harbor.mia, id).value == Shift { id, report: loss, status: :verified }
  })
}

test "a crew can't take the time that it has moved a verified shift from, but a rival can" {
  play(() => {
    (harbor, id) = open_with_a_loss()
    rae_edits(harbor, id, on_thursday)
    reason = "Another of your crew's shifts was last verified at that time on that date. It holds that time until it's verified again or removed."
    expect harbor.rae.send(Server.shifts.add(harbor.reds, flattering)) fails e
      and e.message == reason

    lunch_id = harbor.rae.send(Server.shifts.add(harbor.reds, worked(last_friday, :lunch, 100, 3)))
    expect rae_edits(harbor, lunch_id, flattering) fails e and e.message == reason
    _ = harbor.ben.send(Server.shifts.add(harbor.blues, flattering))
  })
}
