// Keeps a manager from verifying figures that came onto their screen unnoticed. It watches the
// whole screen, since a change to one shift can put another's Verify under the pointer.
import calls
import ../../share/reports { Report }
import ../../src/shift_lists { ListedShift, SentBack, Shift }

// What a ticket says about its shift. A new name for its crew isn't a change to it.
data Ticket { shift: Shift, verified_as: Report?, sent_back: SentBack? }

// A verified shift is left out, so that verifying one looks the same on either screen.
fn tickets_of(shifts: [ListedShift]) -> Map<Text, Ticket> {
  Map.of(shifts.filter(it => it.shift.status is not :verified), it => {
    (it.shift.id, Ticket { shift: it.shift, verified_as: it.verified_as, sent_back: it.sent_back })
  })
}

pub helper watching(shifts: List<ListedShift>) {
  live tickets = tickets_of(shifts)
  var last_tickets = tickets_of(shifts)
  var changed_ids = Set<Text>()          // by someone else, since the last Verify or Put back
  var own_changes = Map<Text, Shift?>()  // that are yet to be drawn

  task note_changes {
    restart on @tickets

    for id in Set.of(@last_tickets.keys() + @tickets.keys()) {
      ticket = @tickets.get(id)
      if ticket == @last_tickets.get(id) { continue }
      if @own_changes.swap_remove(id) != some(ticket?.shift) { @changed_ids.add(id) }
    }

    @last_tickets = @tickets
  }

  // Makes a call that stops nothing. `outcome` is what the shift's ticket will then say, if it has
  // one, so that someone else's change isn't taken for this one.
  pub fn make_own_change(id: Text, outcome: Shift?, call: fn() fails calls.CallError) {
    @own_changes[id] = outcome
    await call() catch refusal {
      // Someone else may have got there first.
      if @own_changes.swap_remove(id) is none { @changed_ids.add(id) }
      fail refusal
    }
  }

  // The second half of a double press mustn't do what the first half was kept from.
  action pause() {
    restart if running

    await sleep(500ms)
  }

  // Makes a call that verifies a shift, unless someone else has changed the screen.
  pub fn verify_unless_changed(id: Text, call: fn() fails calls.CallError) {
    if not @changed_ids.is_empty() {
      @changed_ids.clear()
      pause()
    }

    if pause.running {
      fail calls.invalid(
        "This screen has changed: someone else has added, removed or changed a shift. Nothing was saved, so check the figures and press again."
      )
    }

    await make_own_change(id, none, call) catch refusal {
      // The server has stopped this press for that change, so it mustn't stop the next one too.
      if refusal.code == "changed_elsewhere" {
        pause()
        await next_draw()
        _ = @changed_ids.swap_remove(id)
      }

      fail refusal
    }
  }
}
