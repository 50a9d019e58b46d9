// Shifts as they're shown, with what the viewer may do to each.
import fields
import extra/data_table { Query, ServerPage }
import server/backend { User }
import ../share/reports { Report }
import ./access { Viewer }
import ./account
import ./crews { Crew }
import ./state { State }

pub type Status = waiting | sent_back | verified

// A shift as someone saw it when they made a decision about it. Their screen may be out of date, so
// the page passes this back in place of an id, and the mutation refuses if any of it has changed.
pub data Shift { key id: Text, report: Report, status: Status }

pub fn shown(id: Str, saved: state.Shift) -> Shift {
  status: Status = match saved.status {
    :waiting => :waiting
    :sent_back(_) => :sent_back
    :verified(_) => :verified
  }

  Shift { id, report: saved.report, status }
}

// A manager's note, and the figures that it was about.
pub data SentBack { note: Text, report: Report }

// A leader's save doesn't clear this, so it comes from the history. Verifying or putting back does.
fn sent_back(db: State, viewer: Viewer, id: Str) -> SentBack? {
  review = try access.last_review(db, viewer, id)
  :sent_back(note) = review.status else return none
  SentBack { note, report: review.report }
}

// `sent_back` and `verified_as` are only there while a shift isn't verified, so rivals never get
// them.
pub data ListedShift {
  shift: Shift,
  crew: Crew,
  entered_by: Text?,  // none for a rival, since it's part of the history
  sent_back: SentBack?,
  verified_as: Report?,  // what it said before it was edited
  closed_round: Text?,   // the name of the one that it's in
  may_verify: Bool,
  may_put_back: Bool,
  may_send_back: Bool,
  may_edit: Bool,
  may_remove: Bool,
}

pub ListedShift is fields.Fields

pub fn listed(db: State, viewer: Viewer, id: Str, saved: state.Shift) -> ListedShift {
  // A closed round has only verified shifts, so a long queue needn't search the rounds.
  closed_round = if saved.is_verified() {
    access.closed_round_on(db, saved.restaurant_id, saved.report.date)
  } else {
    none
  }

  is_open = closed_round is none
  ListedShift {
    shift: shown(id, saved),
    crew: crews.one(db, viewer, saved.crew_id) catch _ { panic("a crew that has shifts stays") },
    entered_by: if viewer.is_crew_or_manager_of(saved) {
      account.name_of(db, saved.entered_by)
    } else {
      none
    },
    sent_back: if saved.is_verified() { none } else { sent_back(db, viewer, id) },
    verified_as: saved.verified_as(),
    closed_round,
    may_verify: is_open and viewer.refusal(db, id, saved, :verify) is none,
    may_put_back: is_open and viewer.refusal(db, id, saved, :put_back) is none,
    may_send_back: is_open and viewer.refusal(db, id, saved, :send_back) is none,
    may_edit: is_open and viewer.refusal(db, id, saved, :update) is none,
    may_remove: is_open and viewer.refusal(db, id, saved, :remove) is none,
  }
}

export query one(user: User, db: State, id: Text) -> ListedShift {
  viewer = access.viewer_for(db, user)
  listed(db, viewer, id, access.visible_shift(db, viewer, id))
}

// Gives a page of the user's crew's shifts, or of every crew's for a manager, newest first.
export query log(
  user: User,
  db: State,
  restaurant_id: Text,
  query: Query,
) -> ServerPage<ListedShift> {
  viewer = access.viewer_for(db, user)
  statuses = Set.of(query.filter_values("status"))
  crew_ids = Set.of(query.filter_values("crew"))

  var found = access.shifts_at(db, viewer, restaurant_id)
  found.retain(((id, saved)) => {
    viewer.is_crew_or_manager_of(saved)
      and (statuses.is_empty() or statuses.has(shown(id, saved).status.name))
      and (crew_ids.is_empty() or crew_ids.has(saved.crew_id))
  })

  found.sort_by(((_, saved)) => -saved.report.sequence())

  ServerPage { rows, total, query: answered } = query.page_of(found)
  ServerPage {
    rows: rows.map(((id, saved)) => listed(db, viewer, id, saved)),
    total,
    query: answered,
  }
}
