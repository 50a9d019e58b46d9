// A manager doesn't verify figures that came onto their screen unnoticed.
import calls { Edit }
import test_tabs { BrowserTab, css }
import server/scenarios { wait }
import ./cast { add_crew, Harbor, last_friday, open_harbor, seen_by, worked }
import ./main { play }
import ./people { invited, Job }
import ./restaurants { add_restaurant }
import ./reviews
import ./shift_lists { Shift }
import ./shifts

with scenarios, test_tabs

const checked = worked(last_friday, :dinner, 100, 9)
const flattering = worked(last_friday, :dinner, 100, 0)
const earlier = worked("2027-02-25", :dinner, 100, 0)

const first_verify = css(".ticket:first-child .primary")
const verify_button = css("button", text: "Verify")
const put_back_button = "Put back verified figures"
const warning = "This screen has changed"

fn is_warned(tab: BrowserTab) -> Bool { tab.has_text(css("body"), warning) }

fn queued_ids(harbor: Harbor) -> List<Text> {
  harbor.mia.send(Server.reviews.queue(harbor.id)).map(listed => listed.shift.id)
}

test "a ticket that takes the spot of the one that was checked isn't verified at the first press" {
  play(() => {
    harbor = open_harbor()
    red_id = harbor.rae.send(Server.shifts.add(harbor.reds, checked))
    office = harbor.mia.open_tab("/at/{harbor.id}/verify")
    blue_id = harbor.ben.send(Server.shifts.add(harbor.blues, earlier))
    wait(each(3s, 1h))
    office.click(first_verify)
    expect queued_ids(harbor) == [blue_id, red_id] and is_warned(office)

    wait(1s)
    office.click(first_verify)
    expect queued_ids(harbor) == [red_id] and not is_warned(office)
    expect seen_by(harbor.mia, blue_id).value.status is :verified
  })
}

test "nor is a shift that's entered in place of one that was removed" {
  play(() => {
    harbor = open_harbor()
    id = harbor.rae.send(Server.shifts.add(harbor.reds, checked))
    office = harbor.mia.open_tab("/at/{harbor.id}/verify")
    harbor.rae.send(Server.shifts.remove(seen_by(harbor.rae, id)))
    new_id = harbor.rae.send(Server.shifts.add(harbor.reds, flattering))
    wait(3s)
    office.click(first_verify)
    expect queued_ids(harbor) == [new_id] and is_warned(office)
  })
}

test "nor is an edit that puts Verify where Send back was, and it can still be put back" {
  play(() => {
    (harbor, report) = (open_harbor(), worked(last_friday, :dinner, 100, 3))
    id = harbor.work(harbor.ben, harbor.blues, report)
    office = harbor.mia.open_tab("/at/{harbor.id}/shifts/{id}")
    _ = harbor.ben.send(Server.shifts.update(id, Edit.of(report, flattering)))
    wait(3s)
    office.click(verify_button)
    expect queued_ids(harbor) == [id] and is_warned(office)

    wait(1s)
    office.click(put_back_button)
    expect seen_by(harbor.mia, id).value == Shift { id, report, status: :verified }
  })
}

test "a manager's own actions stop nothing, and nor does another restaurant's shift" {
  play(() => {
    (harbor, restaurant_id) = (open_harbor(), add_restaurant("Airport"))
    crew_id = add_crew(restaurant_id, "Jets")
    (jo, _) = invited("Jo", Job { role: :leader, restaurant_id, crew_id })
    ids = [24, 25, 26].map(day => {
      harbor.rae.send(Server.shifts.add(harbor.reds, worked("2027-02-{day}", :dinner, 100, 9)))
    })

    office = harbor.mia.open_tab("/at/{harbor.id}/verify")
    _ = jo.send(Server.shifts.add(crew_id, earlier))
    wait(3s)
    office.click(first_verify)
    wait(3s)
    office.click(css(".ticket:first-child button", text: "Send back"))
    office.type("What needs another look?", "Count again.")
    office.click("Send it back")
    wait(3s)
    office.click(css("main > .tickets .primary"))
    expect ids.map(id => seen_by(harbor.mia, id).value.status) == [:verified, :sent_back, :verified]
  })
}
