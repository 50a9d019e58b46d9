// The example in README.md, step by step.
import test_tabs { BrowserTab, css, open_tab }
import server/scenarios { checkpoint, wait }
import ./account { mailed_code, sign_in_by_form }
import ./main { play }

with scenarios, test_tabs

// Gives the code in their link.
fn invite_leader(office: BrowserTab, name: Str, crew: Str) -> Text {
  since = checkpoint()
  office.click("Invite someone")
  office.type("Their name", name)
  office.type("Their email", "{name.lower_ascii()}@example.com")
  office.type("Their role", "Shift leader")
  office.type("Their crew", crew)
  office.click("Send invitation")
  mailed_code(name, since)
}

fn join(name: Str, code: Str) -> BrowserTab {
  tab = open_tab("/reset#{code}", browser: "private")
  tab.type("Password", "their-password")
  tab.click("Set password")
  tab.click("Sign in with it")
  sign_in_by_form(tab, name, "their-password")
  tab
}

fn enter_dinner(tab: BrowserTab, date: Str, served: Str, remade: Str) {
  tab.click("Shifts")
  tab.type("Date it began", date)
  tab.type("Time of day", "Dinner")
  tab.type("Orders served", served)
  tab.type("Orders remade", remade)
  tab.click("Enter shift")
}

test "the README's example goes from an empty server to a first match" {
  play(() => {
    office = open_tab("/")
    sign_in_by_form(office, "admin", "a-password")
    office.click("Add a restaurant")
    office.type("Name", "Harbor Road")
    office.click("Save")
    office.click("Harbor Road")
    office.click("Team")
    for name in ["Reds", "Blues"] {
      office.click("Add a crew")
      office.type("Crew name", name)
      office.click("Save")
    }

    (raes, bens) = (invite_leader(office, "Rae", "Reds"), invite_leader(office, "Ben", "Blues"))
    enter_dinner(join("Rae", raes), "2027-01-01", "200", "4")
    enter_dinner(join("Ben", bens), "2026-12-25", "100", "3")

    office.click(css("nav a[href$='verify']"))
    for _ in 0..2 {
      wait(1s)
      office.click(css(".ticket:first-child .primary"))
    }

    office.click("Standings")
    expect office.texts(css(".board li")) == [
      "1 Reds 1 shift · 1 match 1 won · 0 drawn · 0 lost 100.0%",
      "2 Blues 1 shift · 1 match 0 won · 0 drawn · 1 lost 0.0%",
    ]
  })
}
