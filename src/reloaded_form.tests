// Figures that come back to the form for a new shift keep their date.
import test_tabs { BrowserTab }
import server/scenarios { wait }
import ../share/reports { Report }
import ./cast { Harbor, open_harbor, worked }
import ./main { play }
import ./reviews

with scenarios, test_tabs

const date_field = "Date it began"

fn entered(harbor: Harbor) -> List<Report> {
  harbor.mia.send(Server.reviews.queue(harbor.id)).map(listed => listed.shift.report)
}

fn type_late_night(tab: BrowserTab) {
  tab.type("Time of day", "Late night")
  tab.type("Orders served", "90")
  tab.type("Orders remade", "2")
}

test "a late night that's typed at 07:55 and reloaded at 08:05 is still Monday's" {
  play(() => {
    harbor = open_harbor()
    wait(22h + 55m)
    address = "/at/{harbor.id}/shifts"
    (begun, untouched) = (harbor.rae.open_tab(address), harbor.ben.open_tab(address))
    type_late_night(begun)
    wait(10m)
    for tab in [begun, untouched] { tab.reload() }

    expect untouched.value(date_field) == "2027-03-02"
    expect begun.value("Orders served") == "90" and begun.value(date_field) == "2027-03-01"
    begun.click("Enter shift")
    expect entered(harbor) == [worked("2027-03-01", :late, 90, 2)]
    expect begun.value(date_field) == "2027-03-02"
  })
}
