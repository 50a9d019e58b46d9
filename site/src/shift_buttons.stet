// The buttons for whatever the user may do to a shift.
import calls
import icons { Icon }
import widgets/dialog
import ../../src/shift_lists { ListedShift }
import ../../src/shifts
import ./shift_forms { ShiftEditor }

pub view ShiftButtons(listed: ListedShift, on.remove) {
  live decision = calls.deciding_on(listed.shift)
  var is_editing = false

  action remove() {
    skip if running

    detail = "This can't be undone."
    if await dialog.confirm(
      "Remove this shift?",
      detail,
      accept: "Remove it",
      is_destructive: true,
    ) {
      await Server.shifts.remove(@decision.seen)
      await on.remove()
    }
  }

  <div class="row shift-buttons">
    if listed.may_remove {
      <button class="ghost" on.click={remove()}>"Remove"</button>
    }
    if listed.may_edit {
      <button on.click={@is_editing = true}><Icon name={icons.pencil}/>"Edit"</button>
    }
    if @is_editing {
      <ShiftEditor shift={listed.shift} on.close={@is_editing = false}/>
    }
  </div>
}
