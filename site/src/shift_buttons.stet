// The buttons for whatever the user may do to a shift.
import calls
import icons { Icon }
import widgets/dialog
import widgets/toasts
import ../../share/reports { Report }
import ../../src/reviews
import ../../src/shift_lists { ListedShift }
import ../../src/shifts
import ./shift_forms { ShiftEditor }
import ./shift_parts { figures, occasion }

pub view ShiftButtons(listed: ListedShift, on.remove) {
  live decision = calls.deciding_on(listed.shift)
  live edited = reviews.EditedShift { shift: listed.shift, verified_as: listed.verified_as }
  live put_back_decision = calls.deciding_on(@edited)
  var is_editing = false
  var is_sending_back = false

  action verify() {
    skip if running

    news = "Verified for {listed.crew.name}: {occasion(listed.shift.report)}."
    await Server.reviews.verify(@decision.seen)
    toasts.show(news, kind: :success)
  }

  action put_back(report: Report) {
    skip if running

    news = "Put back for {listed.crew.name}: {figures(report)} remade, at {occasion(report)}."
    await Server.reviews.put_back(@put_back_decision.seen)
    toasts.show(news, kind: :success)
  }

  action remove() {
    skip if running

    detail = "This can't be undone."
    if await dialog.confirm(
      "Remove this shift?",
      detail,
      accept: "Remove it",
      is_destructive: true,
    ) {
      await Server.shifts.remove(@decision.seen)
      await on.remove()
    }
  }

  <div class="row shift-buttons">
    if listed.may_remove {
      <button class="ghost" on.click={remove()}>"Remove"</button>
    }
    if listed.may_edit {
      <button on.click={@is_editing = true}><Icon name={icons.pencil}/>"Edit"</button>
    }
    if listed.may_send_back {
      <button on.click={@is_sending_back = true}>"Send back"</button>
    }
    if listed.may_verify {
      // These two stay side by side when the row wraps.
      <div class="row">
        if listed.may_put_back and listed.verified_as is some(report) {
          <button on.click={put_back(report)}>"Put back verified figures"</button>
        }
        <button class="primary" on.click={verify()}><Icon name={icons.check}/>"Verify"</button>
      </div>
    }
    if @is_sending_back {
      <SendBackDialog
        listed={listed}
        on.send={await Server.reviews.send_back(@decision.seen, value)}
        on.close={@is_sending_back = false}
      />
    }
    if @is_editing {
      <ShiftEditor shift={listed.shift} on.close={@is_editing = false}/>
    }
  </div>
}

view SendBackDialog(listed: ListedShift, on.send: reviews.Note, on.close) {
  action send(note: reviews.Note) {
    skip if running

    await on.send(note)
    await on.close()
  }

  <dialog.Dialog aria-label="Send back this shift" on.close={on.close()}>
    <form on.submit={send(form)}>
      <hgroup>
        <h2>"Send back to {listed.crew.name}"</h2>
        <p>"{occasion(listed.shift.report)}: {figures(listed.shift.report)} remade"</p>
      </hgroup>
      <div>
        <label>
          "What needs another look?" <textarea name="note" required autofocus></textarea>
        </label>
      </div>
      <footer>
        <button type="button" on.click={on.close()}>"Cancel"</button>
        <button class="primary">"Send it back"</button>
      </footer>
    </form>
  </dialog.Dialog>
}
