// The buttons for whatever the user may do to a shift.
import calls { Seen }
import icons { Icon }
import widgets/dialog
import widgets/toasts
import ../../share/reports { Report }
import ../../src/reviews
import ../../src/shift_lists { ListedShift, Shift }
import ../../src/shifts
import ./shift_forms { ShiftEditor }
import ./shift_parts { figures, occasion }
import ./shift_watch { watching }

pub view ShiftButtons(listed: ListedShift, watch: watching, on.remove) {
  // A change that has stopped Verify or Put back needn't stop Send back too, so this restarts that.
  var presses = 0

  action verify() {
    skip if running

    @presses += 1
    news = "Verified for {listed.crew.name}: {occasion(listed.shift.report)}."

    // allow(unchecked-edit): `watch` checks it, and a decision would stop a second press too.
    seen = Seen.of(listed.shift)
    await watch.verify_unless_changed(listed.shift.id, () => await Server.reviews.verify(seen))
    toasts.show(news, kind: :success)
  }

  action put_back(report: Report) {
    skip if running

    @presses += 1
    news = "Put back for {listed.crew.name}: {figures(report)} remade, at {occasion(report)}."

    // allow(unchecked-edit): as above.
    seen = Seen.of(reviews.EditedShift { shift: listed.shift, verified_as: report })
    await watch.verify_unless_changed(listed.shift.id, () => await Server.reviews.put_back(seen))
    toasts.show(news, kind: :success)
  }

  <div class="row shift-buttons">
    <DialogButtons key={@presses} listed={listed} watch={watch} on.remove={await on.remove()}/>
    if listed.may_verify {
      // These two stay side by side when the row wraps.
      <div class="row">
        if listed.may_put_back and listed.verified_as is some(report) {
          <button on.click={put_back(report)}>"Put back verified figures"</button>
        }
        <button class="primary" on.click={verify()}><Icon name={icons.check}/>"Verify"</button>
      </div>
    }
  </div>
}

// Each of these opens a dialog before it changes anything.
view DialogButtons(listed: ListedShift, watch: watching, on.remove) {
  live decision = calls.deciding_on(listed.shift)
  var is_editing = false
  var is_sending_back = false

  fn send_back(note: reviews.Note) {
    outcome = Shift { ..listed.shift, status: :sent_back }
    await watch.make_own_change(outcome.id, outcome, () => {
      await Server.reviews.send_back(@decision.seen, note)
    })
  }

  action remove() {
    skip if running

    detail = "This can't be undone."
    if await dialog.confirm(
      "Remove this shift?",
      detail,
      accept: "Remove it",
      is_destructive: true,
    ) {
      await watch.make_own_change(listed.shift.id, none, () => {
        await Server.shifts.remove(@decision.seen)
      })

      await on.remove()
    }
  }

  if listed.may_remove {
    <button class="ghost" on.click={remove()}>"Remove"</button>
  }
  if listed.may_edit {
    <button on.click={@is_editing = true}><Icon name={icons.pencil}/>"Edit"</button>
  }
  if listed.may_send_back {
    <button on.click={@is_sending_back = true}>"Send back"</button>
  }
  if @is_sending_back {
    <SendBackDialog
      listed={listed}
      on.send={await send_back(value)}
      on.close={@is_sending_back = false}
    />
  }
  if @is_editing {
    <ShiftEditor shift={listed.shift} sent_back={listed.sent_back} on.close={@is_editing = false}/>
  }
}

view SendBackDialog(listed: ListedShift, on.send: reviews.Note, on.close) {
  action send(note: reviews.Note) {
    skip if running

    await on.send(note)
    await on.close()
  }

  <dialog.Dialog aria-label="Send back this shift" on.close={on.close()}>
    <form on.submit={send(form)}>
      <hgroup>
        <h2>"Send back to {listed.crew.name}"</h2>
        <p>"{occasion(listed.shift.report)}: {figures(listed.shift.report)} remade"</p>
      </hgroup>
      <div>
        <label>
          "What needs another look?" <textarea name="note" required autofocus></textarea>
        </label>
      </div>
      <footer>
        <button type="button" on.click={on.close()}>"Cancel"</button>
        <button class="primary">"Send it back"</button>
      </footer>
    </form>
  </dialog.Dialog>
}
