// Spacing that nobody can see doesn't make a name different.
import calls { Edit }
import test_tabs
import server/scenarios { TestClient }
import ./account { signed_in }
import ./cast { terms }
import ./crews { CrewDetails }
import ./main { play }
import ./restaurants { add_restaurant, Details }
import ./rounds

table Kind   | refusal: Str {
  crew       | "Another crew here has that name."
  round      | "Another round here has that name."
  restaurant | "Another restaurant has that name."
}

// Adds and renames things of one kind. `year` keeps the rounds' dates apart.
data Namer { kind: Kind, admin: TestClient, restaurant_id: Text }

fn Namer.new(kind: Kind) -> Namer {
  Namer { kind, admin: signed_in("admin"), restaurant_id: add_restaurant("Harbor Road") }
}

fn crew(name: Str) -> CrewDetails { CrewDetails { name, color: :mint } }
fn round(name: Str, year: Int) -> rounds.Terms { terms(name, "{year}-01-01", "{year}-12-31") }
fn restaurant(name: Str) -> Details { Details { name, time_zone: "UTC" } }

fn Namer.add(self, name: Str, year: Int) -> Text {
  match @kind {
    :crew => @admin.send(Server.crews.add(@restaurant_id, crew(name)))
    :round => @admin.send(Server.rounds.add(@restaurant_id, round(name, year)))
    :restaurant => @admin.send(Server.restaurants.add(restaurant(name)))
  }
}

fn Namer.rename(self, id: Str, was: Str, now: Str, year: Int) {
  match @kind {
    :crew => _ = @admin.send(Server.crews.update(id, Edit.of(crew(was), crew(now))))
    :round => _ = @admin.send(Server.rounds.update(id, Edit.of(round(was, year), round(now, year))))
    :restaurant =>
      _ = @admin.send(Server.restaurants.update(id, Edit.of(restaurant(was), restaurant(now))))
  }
}

test "a name that only differs from another in spacing that can't be seen is taken" with scenarios {
  play(() => {
    namer = Namer(each(Kind.all))
    _ = namer.add("A Team", 2001)
    reds = namer.add("Reds", 2002)
    for name in ["A  Team", "A\tTeam", "A\nTeam", "A\u{a0}Team", "A T\u{200b}eam"] {
      expect namer.add(name, 2003) fails e and e.message == namer.kind.refusal
      expect namer.rename(reds, "Reds", name, 2002) fails e and e.message == namer.kind.refusal
    }

    _ = namer.add("ATeam", 2003)
    _ = namer.add("\u{410} Team", 2004)  // That's a Cyrillic letter.
    namer.rename(reds, "Reds", "Re\u{200b}ds", 2002)
  })
}

test "a time zone is found however its search is spaced" with scenarios, test_tabs {
  play(() => {
    tab = signed_in("admin").open_tab("/")
    tab.click("Add a restaurant")
    tab.type("Time zone", each("New York ", " New  York "))
    expect tab.is_visible("America/New York")
  })
}
