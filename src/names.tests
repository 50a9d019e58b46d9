// Which names count as the same, for crews, rounds and restaurants, and the search of time zones.
import calls { Edit, Seen }
import test_tabs
import server/scenarios { TestClient }
import ./account { signed_in }
import ./cast { open_harbor, terms }
import ./crews { Crew, CrewDetails }
import ./main { play }
import ./restaurants { add_restaurant, Details }
import ./rounds

table Kind   | refusal: Str {
  crew       | "Another crew here has that name."
  round      | "Another round here has that name."
  restaurant | "Another restaurant has that name."
}

// Adds and renames things of one kind. `year` keeps the rounds' dates apart.
data Namer { kind: Kind, admin: TestClient, restaurant_id: Text }

fn Namer.new(kind: Kind) -> Namer {
  Namer { kind, admin: signed_in("admin"), restaurant_id: add_restaurant("Harbor Road") }
}

fn crew(name: Str) -> CrewDetails { CrewDetails { name, color: :mint } }
fn round(name: Str, year: Int) -> rounds.Terms { terms(name, "{year}-01-01", "{year}-12-31") }
fn restaurant(name: Str) -> Details { Details { name, time_zone: "UTC" } }

fn Namer.add(self, name: Str, year: Int) -> Text {
  match @kind {
    :crew => @admin.send(Server.crews.add(@restaurant_id, crew(name)))
    :round => @admin.send(Server.rounds.add(@restaurant_id, round(name, year)))
    :restaurant => @admin.send(Server.restaurants.add(restaurant(name)))
  }
}

fn Namer.rename(self, id: Str, was: Str, now: Str, year: Int) {
  match @kind {
    :crew => _ = @admin.send(Server.crews.update(id, Edit.of(crew(was), crew(now))))
    :round => _ = @admin.send(Server.rounds.update(id, Edit.of(round(was, year), round(now, year))))
    :restaurant =>
      _ = @admin.send(Server.restaurants.update(id, Edit.of(restaurant(was), restaurant(now))))
  }
}

test "a name that only differs from another in spacing that can't be seen is taken" with scenarios {
  play(() => {
    namer = Namer(each(Kind.all))
    _ = namer.add("A Team", 2001)
    reds = namer.add("Reds", 2002)
    for name in ["A  Team", "A\tTeam", "A\nTeam", "A\u{a0}Team", "A T\u{200b}eam"] {
      expect namer.add(name, 2003) fails e and e.message == namer.kind.refusal
      expect namer.rename(reds, "Reds", name, 2002) fails e and e.message == namer.kind.refusal
    }

    _ = namer.add("ATeam", 2003)
    _ = namer.add("\u{410} Team", 2004)  // That's a Cyrillic letter.
    namer.rename(reds, "Reds", "Re\u{200b}ds", 2002)
  })
}

test "a name is only taken by another of its kind, and is free again once that's removed"
    with scenarios {
  play(() => {
    (harbor, admin) = (open_harbor(), signed_in("admin"))
    _ = admin.send(Server.rounds.add(harbor.id, round("Reds", 2027)))
    id = admin.send(Server.crews.add(harbor.id, crew("Harbor Road")))

    // A round's name is checked before its dates, and a restaurant's after its time zone.
    expect admin.send(Server.rounds.add(harbor.id, round("REDS", 2027))) fails e
      and e.message == Kind.round.refusal
      and e.field == "name"
    on_the_moon = Details { name: "Harbor Road", time_zone: "Moon" }
    expect admin.send(Server.restaurants.add(on_the_moon)) fails e
      and e.message == "Choose a time zone from the list."

    admin.send(Server.crews.remove(Seen.of(Crew { id, name: "Harbor Road", color: :mint })))
    _ = admin.send(Server.crews.add(harbor.id, crew("harbor road")))
    expect admin.send(Server.crews.list(harbor.id)).map(it => Text(it.name))
      == ["Blues", "harbor road", "Reds"]
  })
}

test "a time zone is found however its search is spaced" with scenarios, test_tabs {
  play(() => {
    tab = signed_in("admin").open_tab("/")
    tab.click("Add a restaurant")
    tab.type("Time zone", each("New York ", " New  York "))
    expect tab.is_visible("America/New York")
  })
}

// ## However it's spaced

table Blank      | text: Str  | is_space: Bool {
  nothing        | ""         | false
  zero_width     | "\u{200b}" | false
  non_joiner     | "\u{200c}" | false
  joiner         | "\u{200d}" | false
  word_joiner    | "\u{2060}" | false
  order_mark     | "\u{feff}" | false
  soft_hyphen    | "\u{ad}"   | false
  direction_mark | "\u{200e}" | false
  selector       | "\u{fe0f}" | false
  control        | "\u{1}"    | false
  space          | " "        | true
  tab            | "\t"       | true
  line_break     | "\r\n"     | true
  no_break_space | "\u{a0}"   | true
  thin_space     | "\u{2009}" | true
  line_separator | "\u{2028}" | true
}

type Run = [Blank; 3]

fn spelled(run: Run) -> Text { run.map(blank => blank.text).join("") }

// What goes before, between and after two words.
data Spacing { before: Run, between: Run, after: Run }

fn Spacing.around(self, first: Str, second: Str) -> Text {
  "{spelled(@before)}{first}{spelled(@between)}{second}{spelled(@after)}"
}

fn Spacing.parts_the_words(self) -> Bool { @between.any(blank => blank.is_space) }

test "a name is taken just when it has the same words as another" (
  kind: Kind,
  first: Spacing,
  second: Spacing,
  is_renamed: Bool,
) with scenarios {
  set_time_limit(5m)
  play(() => {
    (namer, name) = (Namer(kind), second.around("a", "TEAM"))
    _ = namer.add(first.around("A", "Team"), 2001)
    reds = namer.add("Reds", 2002)
    var refusal: Text? = none
    {
      if is_renamed { namer.rename(reds, "Reds", name, 2002) } else { _ = namer.add(name, 2003) }
    } catch e {
      refusal = e.message
    }

    is_taken = first.parts_the_words() == second.parts_the_words()
    expect refusal == if is_taken { some(kind.refusal) } else { none }
  })
}

test "a search of the time zones goes by its words" (spacing: Spacing, is_padded: Bool)
    with scenarios {
  set_time_limit(5m)
  play(() => {
    search = spacing.around("New", "York") + " ".repeat(if is_padded { 300 } else { 0 })
    expect signed_in("admin").send(Server.restaurants.time_zones(search))
      == if spacing.parts_the_words() { ["America/New_York"] } else { [] }
  })
}
