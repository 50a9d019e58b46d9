// Entering and listing shifts, through the page.
import test_tabs { BrowserTab, css }
import server/scenarios { wait }
import ./cast { last_friday, open_harbor, seen_by, table_rows, worked }
import ./main { play }
import ./shifts

with scenarios, test_tabs

fn type_dinner(tab: BrowserTab, served: Str, remade: Str) {
  tab.type("Date it began", last_friday)
  tab.type("Time of day", "Dinner")
  tab.type("Orders served", served)
  tab.type("Orders remade", remade)
}

test "a leader enters a shift, corrects it and removes it" {
  play(() => {
    tab = open_harbor().rae.open_tab("/")
    tab.click("Shifts")
    expect tab.value("Date it began") == "2027-03-01"
    type_dinner(tab, "200", "9")
    expect tab.is_visible("Friday dinner, 4.50% remade")
    tab.click("Enter shift")
    expect table_rows(tab) == ["Friday dinner Feb 26, 2027 | 200 | 9 | 4.50% | Waiting"]
    expect tab.value("Orders served") == ""

    tab.click("Friday dinner, Feb 26, 2027")
    tab.click("Edit")
    tab.type("Orders served", "1200")
    tab.click("Save")
    expect tab.texts(css(".stats dd")) == ["1,200", "9", "0.75%", "–", "0 won · 0 drawn · 0 lost"]
    tab.click("Remove")
    tab.click("Remove it")
    expect tab.is_visible("No shifts have been entered yet.")
  })
}

test "a mistake is explained, and what was typed stays" {
  play(() => {
    tab = open_harbor().rae.open_tab("/")
    tab.click("Shifts")
    type_dinner(tab, "0", "0")
    tab.click("Enter shift")
    expect tab.is_visible("Enter a whole number from 1 to 99,999.")
    type_dinner(tab, "9", "200")
    tab.click("Enter shift")
    expect tab.has_text(css("form"), "You can't remake more orders than you served.")
    type_dinner(tab, "200", "9")
    tab.type("Date it began", "2027-03-02")
    tab.click("Enter shift")
    expect tab.is_visible("That day hasn't begun yet.") and tab.value("Orders served") == "200"
  })
}

test "a shift is entered once, whatever the network does" {
  play(() => {
    tab = open_harbor().rae.open_tab("/")
    tab.click("Shifts")
    type_dinner(tab, "200", "9")
    tab.set_network(each(:lost_request(1), :lost_reply(1), :repeat(5s)))
    tab.click("Enter shift")
    wait(45s)
    expect tab.count(css(".row-link")) == 1 and tab.value("Orders served") == ""
  })
}

test "one leader's edit doesn't overwrite another's unseen" {
  play(() => {
    harbor = open_harbor()
    id = harbor.rae.send(Server.shifts.add(harbor.reds, worked(last_friday, :dinner, 200, 9)))
    address = "/at/{harbor.id}/shifts/{id}"
    (rae, roz) =
      (harbor.rae.open_tab(address), harbor.hire("Roz", :leader, harbor.reds).open_tab(address))
    rae.click("Edit")
    roz.click("Edit")
    rae.type("Orders remade", "8")
    roz.type("Orders remade", "7")
    rae.click("Save")
    roz.click("Save")
    expect roz.has_text(css("dialog"), "while you were editing")
    expect seen_by(harbor.rae, id).value.report.remade == 8
  })
}

test "a member sees their crew's shifts and no buttons, and a manager sees every crew's" {
  play(() => {
    harbor = open_harbor()
    _ = harbor.rae.send(Server.shifts.add(harbor.reds, worked(last_friday, :lunch, 100, 3)))
    _ = harbor.ben.send(Server.shifts.add(harbor.blues, worked(last_friday, :dinner, 300, 1)))
    _ = harbor.rae.send(Server.shifts.add(harbor.reds, worked("2027-02-25", :late, 40, 0)))

    office = harbor.mia.open_tab("/at/{harbor.id}/shifts")
    expect table_rows(office) == [
      "Friday dinner Feb 26, 2027 | Blues | 300 | 1 | 0.33% | Waiting",
      "Friday lunch Feb 26, 2027 | Reds | 100 | 3 | 3.00% | Waiting",
      "Thursday late night Feb 25, 2027 | Reds | 40 | 0 | 0.00% | Waiting",
    ]

    rob = harbor.hire("Rob", :member, harbor.reds).open_tab("/at/{harbor.id}/shifts")
    expect rob.texts(css("td strong")) == ["Friday lunch", "Thursday late night"]
    expect not rob.is_visible("Enter shift")
    rob.click("Friday lunch, Feb 26, 2027")
    expect rob.count(css("main button")) == 0
  })
}

test "the log is filtered and paged on the server" {
  play(() => {
    harbor = open_harbor()
    for day in 10..=22 {
      _ = harbor.rae.send(Server.shifts.add(harbor.reds, worked("2027-02-{day}", :lunch, 100, day)))
    }

    _ = harbor.ben.send(Server.shifts.add(harbor.blues, worked(last_friday, :lunch, 100, 0)))
    reds = Query { ..Query {}.with_filter_value("crew", harbor.reds), page: 2, page_size: 10 }
    page = harbor.mia.send(Server.shift_lists.log(harbor.id, reds))
    expect page.total == 13 and page.rows.map(row => row.shift.report.remade) == [12, 11, 10]
    verified = Query {}.with_filter_value("status", "verified")
    expect harbor.mia.send(Server.shift_lists.log(harbor.id, verified)).total == 0
  })
}

test "a manager narrows the log to one crew" {
  play(() => {
    harbor = open_harbor()
    _ = harbor.work(harbor.rae, harbor.reds, worked(last_friday, :lunch, 100, 3))
    _ = harbor.work(harbor.ben, harbor.blues, worked(last_friday, :dinner, 300, 1))
    office = harbor.mia.open_tab("/at/{harbor.id}/shifts")
    office.click(css("main button", text: "Crew"))
    office.click("Blues")
    expect office.texts(css("td strong")) == ["Friday dinner"]
  })
}

test "just after midnight the form offers the day before, but the new day can be chosen" {
  play(() => {
    // It's 23:00 on Sunday in Honolulu.
    harbor = open_harbor("Pacific/Honolulu")
    wait(90m)
    tab = harbor.rae.open_tab("/at/{harbor.id}/shifts")
    expect tab.value("Date it began") == "2027-02-28"
    type_dinner(tab, "200", "9")
    tab.type("Date it began", "2027-03-01")
    tab.click("Enter shift")
    expect tab.texts(css("td strong")) == ["Monday dinner"]
    expect tab.value("Date it began") == "2027-02-28"
  })
}
