// The forms in which a leader enters a shift, and edits one.
import editing { Draft }
import storage
import time
import widgets/dialog
import widgets/toasts
import ../../share/reports { Report }
import ../../share/slots { Daypart }
import ../../src/crews { Crew }
import ../../src/shift_lists { SentBack, Shift }
import ../../src/shifts
import ./layout { Field }
import ./shift_parts { ManagersNote }

pub view NewShiftForm(crew: Crew, date_to_offer: time.Date) {
  // A reload brings back what was typed, but not a date that was only offered. So the tab remembers
  // that once the form is begun. It's in the form's key, so figures never go back under another.
  live remembered = storage.slot<time.Date?>("new-shift-date", none, area: :session)
  live offered = @remembered.value else date_to_offer
  var draft = Draft<Report>.blank().preset((edit new) => new.date.set(@offered))
  var is_begun = false

  // A field's own handler can't do this, or a reload would only quote what was typed.
  task remember_date {
    restart on @is_begun

    if @is_begun { return @remembered.set(@offered) }
    await sleep(250ms)  // A form that has just appeared may be about to get its figures back.
    @remembered.set(none)
  }

  <form
    class="card new-shift"
    edits={edit @draft}
    key="{crew.id} {@offered}"
    on.input={@is_begun = true}
    on.submit={
      _ = await Server.shifts.add(crew.id, form)
      form.reset()
      @is_begun = false
      @remembered.set(none)
      toasts.show("Entered. It counts once a manager has verified it.", kind: :success)
    }
  >
    <h2>"Enter a shift for {crew.name}"</h2>
    <ReportFields draft={edit @draft}/>
    <footer>
      <ReportPreview report={@draft.value()}/>
      <button class="primary">"Enter shift"</button>
    </footer>
  </form>
}

pub view ShiftEditor(shift: Shift, sent_back: SentBack?, on.close) {
  var draft = Draft.of(shift.report)

  <dialog.Dialog aria-label="Edit shift" on.close={on.close()}>
    <form
      edits={edit @draft}
      key={shift.id}
      on.submit={
        await Server.shifts.update(shift.id, form)
        on.close()
      }
    >
      <h2>"Edit shift"</h2>
      if sent_back is some(latest) { <ManagersNote sent_back={latest} role="alert"/> }
      match shift.status {
        :verified => <p class="alert warning">
          "A change cancels this shift's verification. It leaves the contest until a manager verifies it again."
        </p>
        :sent_back => <p class="muted">
          "Saving returns it to the manager, even if you change nothing."
        </p>
        :waiting => {}
      }
      <ReportFields draft={edit @draft}/>
      <ReportPreview report={@draft.value()}/>
      <footer>
        <button type="button" on.click={on.close()}>"Cancel"</button>
        <button class="primary">"Save"</button>
      </footer>
    </form>
  </dialog.Dialog>
}

view ReportFields(edit draft: Draft<Report>) {
  <div class="report-fields">
    <Field label="Date it began" type="date" value={edit @draft.date} required/>
    <div>
      <label>
        "Time of day"
        <select value={edit @draft.daypart} required>
          <option value="">"Choose"</option>
          for daypart in Daypart.all { <option value={daypart.name}>{daypart.label}</option> }
        </select>
      </label>
    </div>
    <Field label="Orders served" inputmode="numeric" value={edit @draft.served} required/>
    <Field label="Orders remade" inputmode="numeric" value={edit @draft.remade} required/>
  </div>
}

view ReportPreview(report: Report?) {
  <output>
    if report is some(typed) {
      "{typed.slot().label()}, {typed.remakes().percent(2)} remade"
    }
  </output>
}
