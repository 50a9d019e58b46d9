// The buttons for whatever the user may do to a shift. Two guards stop a press that's out of date:
// - Verify and Put back act at once, so a change to any shift on the screen stops them, since it
//   may have moved them under the pointer. That's the screen's `watch`.
// - Send back and Remove ask first, so only a change to their own shift stops them. That's the
//   `decision` in DialogButtons.
//
// A change to this shift sets off both, but a manager whose Verify or Put back it has stopped has
// been warned, and needn't be stopped again at Send back. So each such press resets the decision.
import calls { Seen }
import icons { Icon }
import widgets/dialog
import widgets/toasts
import ../../share/reports { Report }
import ../../src/reviews
import ../../src/shift_lists { ListedShift, Shift }
import ../../src/shifts
import ./shift_forms { ShiftEditor }
import ./shift_parts { figures, occasion }
import ./shift_watch { watching }

pub view ShiftButtons(listed: ListedShift, watch: watching, on.remove) {
  var verify_presses = 0  // Putting back is verifying too.

  fn press_to_verify(call: fn() fails calls.CallError, news: Text) {
    @verify_presses += 1
    await watch.verify_unless_changed(listed.shift.id, call)
    toasts.show(news, kind: :success)
  }

  action verify() {
    skip if running

    // allow(unchecked-edit): `watch` checks it, and a decision would stop a second press too.
    seen = Seen.of(listed.shift)
    news = "Verified for {listed.crew.name}: {occasion(listed.shift.report)}."
    await press_to_verify(() => await Server.reviews.verify(seen), news)
  }

  action put_back(report: Report) {
    skip if running

    // allow(unchecked-edit): as above.
    seen = Seen.of(reviews.EditedShift { shift: listed.shift, verified_as: report })
    news = "Put back for {listed.crew.name}: {figures(report)} remade, at {occasion(report)}."
    await press_to_verify(() => await Server.reviews.put_back(seen), news)
  }

  <div class="row shift-buttons">
    // A new key starts these afresh, so their decision forgets the changes that it has seen so far.
    <DialogButtons
      key={@verify_presses}
      listed={listed}
      watch={watch}
      on.remove={await on.remove()}
    />
    if listed.may_verify {
      // These two stay side by side when the row wraps.
      <div class="row">
        if listed.may_put_back and listed.verified_as is some(report) {
          <button on.click={put_back(report)}>"Put back verified figures"</button>
        }
        <button class="primary" on.click={verify()}><Icon name={icons.check}/>"Verify"</button>
      </div>
    }
  </div>
}

// Each of these opens a dialog before it changes anything.
view DialogButtons(listed: ListedShift, watch: watching, on.remove) {
  live decision = calls.deciding_on(listed.shift)
  var is_editing = false
  var is_sending_back = false

  fn send_back(note: reviews.Note) {
    outcome = Shift { ..listed.shift, status: :sent_back }
    await watch.make_own_change(outcome.id, outcome, () => {
      await Server.reviews.send_back(@decision.seen, note)
    })
  }

  action remove() {
    skip if running

    detail = "This can't be undone."
    if await dialog.confirm(
      "Remove this shift?",
      detail,
      accept: "Remove it",
      is_destructive: true,
    ) {
      await watch.make_own_change(listed.shift.id, none, () => {
        await Server.shifts.remove(@decision.seen)
      })

      await on.remove()
    }
  }

  if listed.may_remove {
    <button class="ghost" on.click={remove()}>"Remove"</button>
  }
  if listed.may_edit {
    <button on.click={@is_editing = true}><Icon name={icons.pencil}/>"Edit"</button>
  }
  if listed.may_send_back {
    <button on.click={@is_sending_back = true}>"Send back"</button>
  }
  if @is_sending_back {
    <SendBackDialog
      listed={listed}
      on.send={await send_back(value)}
      on.close={@is_sending_back = false}
    />
  }
  if @is_editing {
    <ShiftEditor shift={listed.shift} sent_back={listed.sent_back} on.close={@is_editing = false}/>
  }
}

view SendBackDialog(listed: ListedShift, on.send: reviews.Note, on.close) {
  action send(note: reviews.Note) {
    skip if running

    await on.send(note)
    await on.close()
  }

  <dialog.Dialog aria-label="Send back this shift" on.close={on.close()}>
    <form on.submit={send(form)}>
      <hgroup>
        <h2>"Send back to {listed.crew.name}"</h2>
        <p>"{occasion(listed.shift.report)}: {figures(listed.shift.report)} remade"</p>
      </hgroup>
      <div>
        <label>
          "What needs another look?" <textarea name="note" required autofocus></textarea>
        </label>
      </div>
      <footer>
        <button type="button" on.click={on.close()}>"Cancel"</button>
        <button class="primary">"Send it back"</button>
      </footer>
    </form>
  </dialog.Dialog>
}
