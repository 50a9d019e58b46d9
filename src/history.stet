// Who did what to a shift, and when.
import server/backend { User }
import ../share/reports { Report }
import ./access
import ./account
import ./state { State, Version }

pub type Deed = entered | edited | resubmitted | sent_back(note: Text) | verified | put_back

pub data Step { at: Moment, person: Text, deed: Deed, report: Report }

// Gives the oldest step first. A rival crew gets none of them.
export query of_shift(user: User, db: State, id: Text) -> List<Step> {
  versions = access.versions(db, access.viewer_for(db, user), id)
  steps_of(versions, versions.map(version => account.name_of(db, version.saved_by)))
}

fn steps_of(versions: [Version], people: [Text]) -> List<Step> {
  var steps = List<Step>()
  for i, version in versions {
    deed: Deed = match (version.status, steps.last()) {
      (:verified(_), some(previous)) if previous.report != version.report => :put_back
      (:verified(_), _) => :verified
      (:sent_back(note), _) => :sent_back(note)
      (:waiting, none) => :entered
      (:waiting, some(previous)) => if previous.report == version.report {
        :resubmitted
      } else {
        :edited
      }
    }

    steps.push(Step { at: version.saved_at, person: people[i], deed, report: version.report })
  }

  steps
}
