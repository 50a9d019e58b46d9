// Keeps a manager from verifying figures that came onto their screen unnoticed. It watches the
// whole screen, since a change to one shift can put another's Verify under the pointer.
import calls
import ../../share/reports { Report }
import ../../src/shift_lists { ListedShift, SentBack, Shift }

// What a manager checks about a shift. A new name for its crew isn't a change to it.
data Facts { shift: Shift, verified_as: Report?, sent_back: SentBack? }

// A verified shift is left out, so that verifying one looks the same on either screen.
fn facts_of(shifts: [ListedShift]) -> Map<Text, Facts> {
  Map.of(shifts.filter(it => it.shift.status is not :verified), it => {
    (it.shift.id, Facts { shift: it.shift, verified_as: it.verified_as, sent_back: it.sent_back })
  })
}

pub helper watching(shifts: List<ListedShift>) {
  live shown = facts_of(shifts)
  var last_shown = facts_of(shifts)
  var changed_ids = Set<Text>()          // by someone else, since the last Verify or Put back
  var own_changes = Map<Text, Shift?>()  // that are yet to be drawn

  task note_changes {
    restart on @shown

    for id in Set.of(@last_shown.keys() + @shown.keys()) {
      facts = @shown.get(id)
      if facts == @last_shown.get(id) { continue }
      if @own_changes.swap_remove(id) != some(facts?.shift) { @changed_ids.add(id) }
    }

    @last_shown = @shown
  }

  // Makes a call that stops nothing. `outcome` is the shift as the call will leave it, or none if
  // that's verified or removed, so that someone else's change isn't taken for this one.
  pub fn make_own_change(id: Text, outcome: Shift?, call: fn() fails calls.CallError) {
    @own_changes[id] = outcome
    await call() catch refusal {
      // Someone else may have got there first.
      if @own_changes.swap_remove(id) is none { @changed_ids.add(id) }
      fail refusal
    }
  }

  // This runs for a moment after a press is stopped, and stops any other meanwhile. The second half
  // of a double press mustn't do what the first half was kept from.
  action double_press_timer() {
    restart if running

    await sleep(500ms)
  }

  // Makes a call that verifies a shift, unless someone else has changed the screen.
  pub fn verify_unless_changed(id: Text, call: fn() fails calls.CallError) {
    if not @changed_ids.is_empty() {
      @changed_ids.clear()
      double_press_timer()
    }

    if double_press_timer.running {
      fail calls.invalid(
        "This screen has changed: someone else has added, removed or changed a shift. Nothing was saved, so check the figures and press again."
      )
    }

    await make_own_change(id, none, call) catch refusal {
      // The server has stopped this press for that change, so it mustn't stop the next one too.
      if refusal.code == "changed_elsewhere" {
        double_press_timer()
        await next_draw()
        _ = @changed_ids.swap_remove(id)
      }

      fail refusal
    }
  }
}
