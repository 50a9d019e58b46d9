// What managers and admins do to other people's accounts. A manager can change the members and
// leaders at their restaurant, and an admin can change anyone. Nobody can change their own, so an
// admin is always left.
//
// Nothing here sets a password or an address, since whoever can do that can sign in as anyone, and
// read what's private to them. People choose their own passwords, by a link that's mailed to them.
import calls { Edit }
import error
import fields
import server/backend { After, Staff, Tx, User }
import server/members
import server/password_reset
import ./access
import ./account { UserName }
import ./account_mail
import ../share/roles { Role }
import ./state { database, Posting, State }

// If the role went to whoever joined first, a stranger could take over a new server. If no admin
// can sign in, a new ADMIN_EMAIL adds another, who can then disable the old ones.
pub fn add_first_admin() {
  members.add_admin_from_env_with(
    "ADMIN_EMAIL",
    "ADMIN_PASSWORD",
    database,
    Role.admin.rank(),
    (draft, admin) => { draft.state.names.insert(admin.id, "Admin") },
  )
}

// What someone does, and where. Whatever the role has no use for is ignored.
pub data Job { role: Role, restaurant_id: Text?, crew_id: Text? = none }

pub data Person {
  key id: Text,
  name: Text,
  email: Text,
  job: Job,
  crew_name: Text,
  is_invited: Bool,
  is_disabled: Bool,
  may_change: Bool,
}

pub Person is fields.Fields

pub data Roster { people: List<Person>, roles_to_give: List<Role> }

export query list(staff: Staff, restaurant_id: Text) -> Roster {
  db = database.state()
  viewer = access.viewer_for(db, User.of_staff(staff))
  access.check_manages(db, viewer, restaurant_id)
  crew_names = Map.of(access.crews(db, viewer, restaurant_id), ((id, crew)) => (id, crew.name))

  var roster = Roster { people: [], roles_to_give: Role.all.filter(role => viewer.may_give(role)) }
  for member in database.members().list().items {
    if not access.is_on_roster(db, viewer, restaurant_id, member.id) { continue }
    job = job_of(db, member.id, roles.with_rank(member.role))
    roster.people.push(Person {
      id: member.id,
      name: account.name_of(db, member.id),
      email: member.name,
      job,
      crew_name: crew_names.get(job.crew_id else "") else "",
      is_invited: member.invited,
      is_disabled: member.disabled,
      may_change: viewer.outranks(member.id, member.role),
    })
  }

  roster
}

// Adds a member, and mails them a link. Until they've used it, inviting them again sends a new one.
// Checking the mail settings needs a port, which a transaction can't use. So this returns `After`,
// and Invitation's `save` is the transaction.
export mutation invite(_: Staff, name: UserName, email: Text, job: Job) -> After<Invitation, Text> {
  account_mail.check_can_send()
  After(Invitation { name, email, job })
}

data Invitation { name: UserName, email: Text, job: Job }

Invitation is backend.Change {
  fn save(self, staff: Staff, edit db: State, edit tx: Tx) -> Text {
    posting = posting_for(db, tx, @job)
    member = password_reset.invite(
      edit tx,
      @email,
      members.as_staff(staff),
      database,
    ) catch error.Error(e) {
      if e.client_code() is "taken" | "outranked" { fail address_is_taken() }
      fail e
    }

    // Inviting someone again mustn't take them from the restaurant that invited them first.
    if db.postings.has(member.id)
        and not access.manages_person(db, access.writer_for(db, tx), member.id) {
      fail address_is_taken()
    }

    db.names.put(member.id, @name)
    post(edit db, member.id, posting)
    members.set_role(edit tx, member.id, @job.role.rank(), members.as_staff(staff), database)
    member.id
  }
}

// Different refusals would tell a manager what the address's owner is at another restaurant.
fn address_is_taken() -> calls.CallError {
  calls.invalid("That address already has an account, or an invitation.", field: "email")
}

// This takes only an id, so that a screen that's out of date can't undo a change to the invitation.
export mutation send_new_link(_: Staff, id: Text) -> After<NewLink, ()> {
  account_mail.check_can_send()
  After(NewLink { id })
}

data NewLink { id: Text }

NewLink is backend.Change {
  fn save(self, staff: Staff, edit db: State, edit tx: Tx) {
    member = member_to_manage(db, tx, @id)
    if not member.invited { fail calls.invalid("They've already joined.") }
    _ = password_reset.invite(edit tx, member.name, members.as_staff(staff), database)
  }
}

export mutation set_job(
  staff: Staff,
  edit db: State,
  edit tx: Tx,
  id: Text,
  change: Edit<Job>,
) -> Job {
  job = change.over(job_of(db, id, roles.with_rank(member_to_manage(db, tx, id).role)))
  posting = posting_for(db, tx, job)
  post(edit db, id, posting)
  members.set_role(edit tx, id, job.role.rank(), members.as_staff(staff), database)
  job_of(db, id, job.role)
}

// Removes someone who hasn't accepted, which ends their link and frees their address.
export mutation withdraw(staff: Staff, edit db: State, edit tx: Tx, id: Text) {
  access.check_manages_person(db, access.writer_for(db, tx), id)
  members.withdraw_invitation(edit tx, id, members.as_staff(staff), database)
  db.names.remove(id)
  db.postings.remove(id)
}

// For someone who has left. They're signed out and can't sign in, and their shifts stay.
export mutation set_disabled(
  staff: Staff,
  edit db: State,
  edit tx: Tx,
  id: Text,
  is_disabled: Bool,
) {
  access.check_manages_person(db, access.writer_for(db, tx), id)
  if is_disabled {
    members.disable(edit tx, id, members.as_staff(staff), database)
  } else {
    members.enable(edit tx, id, members.as_staff(staff), database)
  }
}

fn member_to_manage(db: State, tx: Tx, id: Str) -> members.Member {
  access.check_manages_person(db, access.writer_for(db, tx), id)
  tx.members.get(id) else fail calls.not_found("That invitation has been withdrawn.")
}

fn job_of(db: State, person_id: Str, role: Role) -> Job {
  posting = db.postings.get(person_id) else return Job { role, restaurant_id: none }
  Job { role, restaurant_id: posting.restaurant_id, crew_id: posting.crew_id }
}

// Refuses a job that the caller may not give, or that lacks what its role needs.
fn posting_for(db: State, tx: Tx, job: Job) -> Posting? {
  viewer = access.writer_for(db, tx)
  if not viewer.may_give(job.role) { fail calls.forbidden("Only an admin can give that role.") }
  if job.role is :admin { return none }

  restaurant_id = job.restaurant_id else fail calls.invalid("Choose their restaurant.")
  access.check_manages(db, viewer, restaurant_id)
  if not job.role.is_in_a_crew() { return Posting { restaurant_id, crew_id: none } }

  crew_id = job.crew_id else ""
  if db.crews.get(crew_id)?.restaurant_id != restaurant_id {
    fail calls.invalid("Choose one of their restaurant's crews.")
  }

  Posting { restaurant_id, crew_id }
}

fn post(edit db: State, person_id: Str, posting: Posting?) {
  if posting is some(place) {
    db.postings.put(person_id, place)
  } else {
    db.postings.remove(person_id)
  }
}
