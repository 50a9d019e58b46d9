import test_tabs { css }
import server/scenarios { TestClient, anonymous, checkpoint, wait }
import ./account { mailed_code, signed_in }
import ./cast { open_airport, open_harbor }
import ./crews
import ./main { play }
import ./people
import ./reset
import ./restaurants { add_restaurant }

// Returns someone whom the admin has invited, and their account's id.
pub fn invited(name: Str, job: Job) -> (TestClient, Text) {
  (admin, since) = (signed_in("admin"), checkpoint())
  id = admin.send(Server.people.invite(name, "{name.lower_ascii()}@example.com", job))
  anonymous().send(Server.reset.set_password(mailed_code(name, since), "a-password"))
  (signed_in(name), id)
}

test "a manager invites someone, moves them, and disables them" with scenarios, test_tabs {
  play(() => {
    harbor = open_harbor()
    (office, since) = (harbor.mia.open_tab("/"), checkpoint())
    office.click("Team")
    office.click("Invite someone")
    office.type("Their name", "Ann")
    office.type("Their email", "ann@example.com")
    office.type("Their crew", "Reds")
    office.click("Send invitation")
    expect office.is_visible("Invited")
    anonymous().send(Server.reset.set_password(mailed_code("ann", since), "a-password"))
    ann = signed_in("ann")
    expect ann.open_tab("/").address() == "/at/{harbor.id}"

    office.click("Change Ann")
    office.click("Change role or crew")
    office.type("Their role", "Shift leader")
    office.type("Their crew", "Blues")
    office.click("Save")
    expect office.texts(css("td strong")) == ["Ann", "Ben", "Mia", "Rae"]
    expect office.texts(css("td:nth-child(2)"))
      == ["Shift leader", "Shift leader", "Manager", "Shift leader"]
    expect office.texts(css("td:nth-child(3)")) == ["Blues", "Blues", "", "Reds"]
    expect not office.is_visible("Change Mia")

    office.click("Change Ann")
    office.click("Disable account")
    expect ann.send(Server.account.my_name()) fails e and e.kind is :signed_out
  })
}

test "searching the people for a role finds those who are shown with it" with scenarios, test_tabs {
  play(() => {
    harbor = open_harbor()
    _ = harbor.hire("Rob", :member, harbor.reds)
    office = signed_in("admin").open_tab("/at/{harbor.id}/team")
    (search, found): (Str, List<Text>) = each(
      ("Shift leader", ["Ben", "Rae"]),
      ("Crew member", ["Rob"]),
      ("Manager", ["Mia"]),
      ("Admin", ["Admin"]),
    )
    office.type(css("input[type=search]"), search)
    wait(2s)
    expect office.texts(css("td strong")) == found
  })
}

test "the form says whether an address is taken, or isn't one" with scenarios, test_tabs {
  play(() => {
    harbor = open_harbor()
    office = harbor.mia.open_tab("/at/{harbor.id}/team")
    office.click("Invite someone")
    office.type("Their name", "Ann")
    office.type("Their email", "rae@example.com")
    office.type("Their crew", "Reds")
    office.click("Send invitation")
    expect office.is_visible("That address already has an account, or an invitation.")
    expect harbor.mia.send(
      Server.people.invite("Ann", "ann", harbor.job(:member, harbor.reds))
    ) fails e and e.code == "bad_name"
  })
}

test "an invitation can be sent again, or withdrawn" with scenarios, test_tabs {
  play(() => {
    harbor = open_harbor()
    _ = harbor.mia.send(
      Server.people.invite("Ann", "ann@example.com", harbor.job(:member, harbor.reds))
    )
    office = harbor.mia.open_tab("/at/{harbor.id}/team")
    office.click("Change Ann")
    office.click("Send a new link")
    expect office.is_visible("A new link is on its way to ann@example.com.")
    office.click("Change Ann")
    office.click("Withdraw invitation")
    expect office.texts(css("td strong")) == ["Ben", "Mia", "Rae"]
  })
}

test "a new link takes the old one's place, until they've joined" with scenarios {
  play(() => {
    (harbor, invited_at) = (open_harbor(), checkpoint())
    job = harbor.job(:member, harbor.reds)
    id = harbor.mia.send(Server.people.invite("Ann", "ann@example.com", job))
    (old_code, since) = (mailed_code("ann", invited_at), checkpoint())
    harbor.mia.send(Server.people.send_new_link(id))
    new_code = mailed_code("ann", since)
    expect anonymous().post_call(Server.reset.set_password(old_code, "a-password")).status() == 400
    anonymous().send(Server.reset.set_password(new_code, "a-password"))
    expect harbor.mia.send(Server.people.send_new_link(id)) fails e
      and e.message == "They've already joined."
  })
}

test "a new link that's asked for as its invitation is withdrawn doesn't bring it back"
    with scenarios, test_tabs {
  play(() => {
    harbor = open_harbor()
    job = harbor.job(:leader, harbor.reds)
    id = harbor.mia.send(Server.people.invite("Ann", "ann@example.com", job))
    office = harbor.mia.open_tab("/at/{harbor.id}/team")
    office.click("Change Ann")
    office.set_network(:late_request(3s))
    office.click("Send a new link")
    signed_in("admin").send(Server.people.withdraw(id))
    wait(20s)
    expect harbor.mia.send(Server.people.list(harbor.id)).people.map(it => it.name)
      == ["Mia", "Rae", "Ben"]
    expect office.has_text(css("body"), "That person doesn't work at your restaurant.")
  })
}

test "a new link changes nobody's name or job, whatever was changed on its way"
    with scenarios, test_tabs {
  set_time_limit(2m)
  play(() => {
    (harbor, admin) = (open_harbor(), signed_in("admin"))
    jobs = [
      harbor.job(:member, harbor.reds),
      harbor.job(:leader, harbor.blues),
      harbor.job(:manager, none),
      Job { role: :admin, restaurant_id: none },
    ]
    (was, now) = (jobs[each(0..4)], jobs[each(0..4)])
    id = admin.send(Server.people.invite("Ann", "ann@example.com", was))
    office = admin.open_tab("/at/{harbor.id}/team")
    office.click("Change Ann")
    office.set_network(:late_request(3s))
    office.click("Send a new link")

    match each(0..3) {
      0 => _ = admin.send(Server.people.set_job(id, Edit.of(was, now)))
      1 => _ = admin.send(Server.people.invite("Anne", "ann@example.com", now))
      else => admin.send(Server.people.withdraw(id))
    }

    roster = admin.send(Server.people.list(harbor.id))
    wait(20s)
    expect admin.send(Server.people.list(harbor.id)) == roster
  })
}

test "a crew's members and leaders can't invite anyone, or add a crew" with scenarios {
  play(() => {
    harbor = open_harbor()
    rob = harbor.hire("Rob", each(:member, :leader), harbor.reds)
    inviting = Server.people.invite("Cy", "cy@example.com", harbor.job(:member, harbor.reds))
    expect rob.send(inviting) fails e and e.kind is :forbidden
    adding = Server.crews.add(harbor.id, crews.CrewDetails { name: "Robs", color: :cola })
    expect rob.send(adding) fails e and e.message == "Only a manager can do that."
  })
}

test "a manager can't make a manager or an admin, or change one" with scenarios {
  play(() => {
    harbor = open_harbor()
    high_job = each(harbor.job(:manager, none), Job { role: :admin, restaurant_id: none })
    (mia, low_job) = (harbor.mia, harbor.job(:leader, harbor.reds))
    (_, max_id) = invited("Max", high_job)
    expect mia.send(Server.people.invite("Cy", "cy@example.com", high_job)) fails e
      and e.kind is :forbidden
    expect mia.send(Server.people.set_job(harbor.rae_id, Edit.of(low_job, high_job))) fails e
      and e.kind is :forbidden

    // An admin has no posting, so a manager isn't even told that they exist.
    refusal: calls.CallErrorKind = if high_job.role is :admin { :not_found } else { :forbidden }
    expect mia.send(Server.people.set_job(max_id, Edit.of(high_job, low_job))) fails e
      and e.kind == refusal
    expect mia.send(Server.people.set_disabled(max_id, true)) fails e and e.kind == refusal
  })
}

test "a manager can't take over or withdraw the invitation of a manager or an admin"
    with scenarios {
  play(() => {
    (harbor, admin) = (open_harbor(), signed_in("admin"))
    high_job = each(harbor.job(:manager, none), Job { role: :admin, restaurant_id: none })
    id = admin.send(Server.people.invite("Max", "max@example.com", high_job))
    again = Server.people.invite("Moe", "max@example.com", harbor.job(:member, harbor.reds))
    expect harbor.mia.send(again) fails e and e.message == address_is_taken().message
    refusal: calls.CallErrorKind = if high_job.role is :admin { :not_found } else { :forbidden }
    expect harbor.mia.send(Server.people.withdraw(id)) fails e and e.kind == refusal
    expect harbor.mia.send(Server.people.send_new_link(id)) fails e and e.kind == refusal
    listed = admin.send(Server.people.list(harbor.id)).people.filter(person => person.id == id)
    expect listed.map(person => (person.name, person.job)) == [("Max", high_job)]
  })
}

test "a manager can't reach another restaurant's people or crews" with scenarios {
  play(() => {
    (harbor, airport) = (open_harbor(), open_airport())
    (oz, here) = (airport.oz, harbor.job(:leader, harbor.reds))
    there = Job { role: :leader, restaurant_id: airport.id, crew_id: airport.jets }
    ann_id = harbor.mia.send(Server.people.invite("Ann", "ann@example.com", here))

    refusal = "That person doesn't work at your restaurant."
    expect oz.send(Server.people.invite("Ann", "ann@example.com", there)) fails e
      and e.message == address_is_taken().message
    expect oz.send(Server.people.withdraw(ann_id)) fails e and e.message == refusal
    expect oz.send(Server.people.send_new_link(ann_id)) fails e and e.message == refusal
    expect oz.send(Server.people.set_job(harbor.rae_id, Edit.of(here, there))) fails e
      and e.message == refusal
    expect oz.send(Server.people.set_disabled(harbor.rae_id, true)) fails e and e.message == refusal
    expect oz.send(Server.people.invite("Cy", "cy@example.com", Job {
      ..there,
      crew_id: harbor.reds,
    })) fails e and e.message == "Choose one of their restaurant's crews."
  })
}

test "inviting an address doesn't reveal that it's another restaurant's next manager"
    with scenarios {
  play(() => {
    (harbor, airport) = (open_harbor(), open_airport())
    there = Job { role: :manager, restaurant_id: airport.id }
    _ = signed_in("admin").send(Server.people.invite("Max", "max@example.com", there))

    here = harbor.job(:member, harbor.reds)
    joined = harbor.mia.post_call(Server.people.invite("Cy", "oz@example.com", here))
    waiting = harbor.mia.post_call(Server.people.invite("Cy", "max@example.com", here))
    expect joined.status() >= 400
    expect (waiting.status(), waiting.body) == (joined.status(), joined.body)
  })
}

test "every address that's held elsewhere is refused alike, whoever has it" with scenarios {
  play(() => {
    (harbor, airport, admin) = (open_harbor(), open_airport(), signed_in("admin"))
    job = Job {
      role: Role.all[each(0..Role.all.size)],
      restaurant_id: airport.id,
      crew_id: airport.jets,
    }

    (has_joined, is_disabled) = (each(true, false), each(true, false))
    id = if has_joined {
      invited("Max", job).1
    } else {
      admin.send(Server.people.invite("Max", "max@example.com", job))
    }

    if is_disabled { admin.send(Server.people.set_disabled(id, true)) }

    here = harbor.job(:member, harbor.reds)
    usual = harbor.mia.post_call(Server.people.invite("Cy", "rae@example.com", here))
    expect usual.status() >= 400
    for email in ["max@example.com", "Max@Example.com"] {
      reply = harbor.mia.post_call(Server.people.invite("Cy", email, here))
      expect (reply.status(), reply.body) == (usual.status(), usual.body)
    }
  })
}

test "an admin moves someone to another restaurant" with scenarios, test_tabs {
  play(() => {
    (harbor, airport) = (open_harbor(), open_airport())
    office = signed_in("admin").open_tab("/at/{harbor.id}/team")
    office.click("Remove Reds")
    office.click("Remove")
    expect office.has_text(css("body"), "Move this crew's people to another crew first.")

    office.click("Change Rae")
    office.click("Change role or crew")
    office.type("Their restaurant", "Airport")
    office.type("Their crew", "Jets")
    office.click("Save")
    expect harbor.rae.send(Server.restaurants.home()) == :restaurant(airport.id)
    expect harbor.rae.send(Server.crews.list(harbor.id)) fails e and e.kind is :not_found
  })
}

test "an admin can disable another, even the first, but not themselves" with scenarios {
  play(() => {
    (ann, ann_id) = invited("Ann", Job { role: :admin, restaurant_id: none })
    (first, listing) = (signed_in("admin"), Server.people.list(add_restaurant("Harbor")))
    ann.send(Server.people.set_disabled(ann.send(listing).people[0].id, true))
    expect first.send(listing) fails e and e.kind is :signed_out
    expect ann.send(Server.people.set_disabled(ann_id, true)) fails e and e.kind is :forbidden
  })
}
