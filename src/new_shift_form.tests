// Which date the form for a new shift has, as time passes and as typed figures come back to it.
import test_tabs { BrowserTab, css }
import server/scenarios { move_clock, wait }
import ../share/reports { Report }
import ./account { sign_in_by_form }
import ./cast { Harbor, open_harbor, worked }
import ./main { play }
import ./reviews

with scenarios, test_tabs

const date_field = "Date it began"

fn entered(harbor: Harbor) -> List<Report> {
  harbor.mia.send(Server.reviews.queue(harbor.id)).map(listed => listed.shift.report)
}

fn type_late_night(tab: BrowserTab) {
  tab.type("Time of day", "Late night")
  tab.type("Orders served", "90")
  tab.type("Orders remade", "2")
}

test "a form that's left open moves on to the new day at 08:00, unless it has been begun" {
  play(() => {
    // It's 23:00 on Sunday in Honolulu.
    harbor = open_harbor("Pacific/Honolulu")
    wait(8h + 59m)
    address = "/at/{harbor.id}/shifts"
    (untouched, begun) = (harbor.rae.open_tab(address), harbor.ben.open_tab(address))
    expect untouched.value(date_field) == "2027-02-28"
    begun.type("Orders served", "90")
    wait(2m)
    expect untouched.value(date_field) == "2027-03-01"
    expect begun.value(date_field) == "2027-02-28"
  })
}

test "a late night that's typed at 07:55 and reloaded at 08:05 is still Monday's" {
  play(() => {
    harbor = open_harbor()
    move_clock(22h + 55m)
    address = "/at/{harbor.id}/shifts"
    (begun, untouched) = (harbor.rae.open_tab(address), harbor.ben.open_tab(address))
    type_late_night(begun)
    wait(10m)
    for tab in [begun, untouched] { tab.reload() }

    expect untouched.value(date_field) == "2027-03-02"
    expect begun.value("Orders served") == "90" and begun.value(date_field) == "2027-03-01"
    begun.click("Enter shift")
    expect entered(harbor) == [worked("2027-03-01", :late, 90, 2)]
    expect begun.value(date_field) == "2027-03-02"
  })
}

test "a form stays begun once its figures have been rubbed out, to be typed again" {
  play(() => {
    harbor = open_harbor()
    move_clock(22h + 55m)
    tab = harbor.rae.open_tab("/at/{harbor.id}/shifts")
    for served in ["90", ""] { tab.type("Orders served", served) }
    wait(10m)
    expect tab.value(date_field) == "2027-03-01"
  })
}

test "a second shift that's typed into the form keeps its date too, but not for the next person" {
  play(() => {
    harbor = open_harbor()
    move_clock(22h + 55m)
    tab = harbor.rae.open_tab("/at/{harbor.id}/shifts")
    type_late_night(tab)
    tab.type("Time of day", "Dinner")
    tab.click("Enter shift")
    expect entered(harbor) == [worked("2027-03-01", :dinner, 90, 2)]

    type_late_night(tab)
    wait(10m)
    tab.reload()
    expect form_values(tab) == ["2027-03-01", "late", "90", "2"]

    tab.click("Account menu")
    tab.click("Sign out")
    sign_in_by_form(tab, "Ben", "a-password")
    tab.click("Shifts")
    expect tab.is_visible("Enter a shift for Blues")
    expect form_values(tab) == ["2027-03-02", "", "", ""]
  })
}

fn form_values(tab: BrowserTab) -> List<Text> {
  [date_field, "Time of day", "Orders served", "Orders remade"].map(field => tab.value(field))
}

// ## However the figures come back

type Way = reload | back | link | new_tab
type Day = Int where 1 <= it <= 3
type Step = type_figures | choose_date(Day) | clear_date | pass_8 | come_back(Way) | enter

fn come_back(harbor: Harbor, tab: BrowserTab, way: Way) -> BrowserTab {
  match way {
    :reload => tab.reload()
    :back | :link => {
      tab.click("Rounds")
      if way is :back { tab.back() } else { tab.click("Shifts") }
    }
    :new_tab => {
      tab.close()
      return harbor.rae.open_tab("/at/{harbor.id}/shifts")
    }
  }

  tab
}

test "figures come back with their date each time, before 08:00 or after it" {
  play(() => {
    harbor = open_harbor()
    move_clock(22h + 55m)
    tab = harbor.rae.open_tab("/at/{harbor.id}/shifts")
    type_late_night(tab)
    way: Way = each(:reload, :back)
    for pause in [1m, 10m, 1m] {
      wait(pause)
      _ = come_back(harbor, tab, way)
      expect tab.value("Orders served") == "90" and tab.value(date_field) == "2027-03-01"
    }
  })
}

test "a form that doesn't get its figures back moves on, and they're quoted" {
  play(() => {
    harbor = open_harbor()
    move_clock(22h + 55m)
    begun = harbor.rae.open_tab("/at/{harbor.id}/shifts")
    type_late_night(begun)
    wait(10m)
    tab = come_back(harbor, begun, each(:link, :new_tab))
    wait(1s)
    expect tab.value("Orders served") == "" and tab.value(date_field) == "2027-03-02"
    expect tab.has_text(css("body"), "You had typed: “90")
  })
}

test "typed figures never change their date, and a form that isn't begun has the day's" (
  steps: [Step; 8],
) {
  set_time_limit(15m)
  play(() => {
    harbor = open_harbor()
    move_clock(22h + 55m)
    var tab = harbor.rae.open_tab("/at/{harbor.id}/shifts")
    var offered = "2027-03-01", is_begun = false
    for step in steps {
      (date, had_figures) = (tab.value(date_field), tab.value("Orders served") == "90")
      match step {
        :type_figures => type_late_night(tab)
        :choose_date(day) => {
          tab.type(date_field, "2027-03-0{day}")
          wait(1s)
          expect tab.value(date_field) == "2027-03-0{day}"
        }
        :clear_date => tab.type(date_field, "")
        :pass_8 => {
          move_clock(10m)
          wait(3s)
          offered = "2027-03-02"
        }
        :come_back(way) => tab = come_back(harbor, tab, way)
        :enter => tab.click("Enter shift")
      }

      wait(1s)
      has_figures = tab.value("Orders served") == "90"
      if step is :type_figures | :choose_date(_) | :clear_date { is_begun = true }
      if step is :enter and had_figures and not has_figures {
        expect entered(harbor).has(worked(date, :late, 90, 2))
        is_begun = false
      }

      if has_figures and step is not :choose_date(_) | :clear_date {
        expect tab.value(date_field) == date
      }

      if not is_begun { expect tab.value(date_field) == offered }
    }
  })
}
