// The forms in which a manager sets up a round, and changes one.
import editing { Draft }
import widgets/dialog
import ../../src/rounds { Round, Terms }
import ./layout { Field }

pub view NewRound(restaurant: Text, on.close) {
  var draft = Draft<Terms>.blank()

  <dialog.Dialog aria-label="New round" on.close={on.close()}>
    <form
      edits={edit @draft}
      key={restaurant}
      on.submit={
        _ = await Server.rounds.add(restaurant, form)
        on.close()
      }
    >
      <h2>"New round"</h2>
      <RoundFields draft={edit @draft} on.cancel={on.close()}/>
    </form>
  </dialog.Dialog>
}

pub view RoundEditor(round: Round, on.close) {
  var draft = Draft.of(round.terms)

  <dialog.Dialog aria-label="Edit round" on.close={on.close()}>
    <form
      edits={edit @draft}
      key={round.id}
      on.submit={
        await Server.rounds.update(round.id, form)
        on.close()
      }
    >
      <h2>"Edit round"</h2>
      <RoundFields draft={edit @draft} on.cancel={on.close()}/>
    </form>
  </dialog.Dialog>
}

view RoundFields(edit draft: Draft<Terms>, on.cancel) {
  <Field label="Round name" value={edit @draft.name} required autofocus/>
  <div class="report-fields">
    <Field label="First date" type="date" value={edit @draft.dates.first} required/>
    <Field label="Last date" type="date" value={edit @draft.dates.last} required/>
  </div>
  <Field
    label="Least number of shifts"
    inputmode="numeric"
    value={edit @draft.least_shifts}
    required
  />
  <small class="muted">
    "A crew has a place once that many of its shifts have each played a match."
  </small>
  <footer>
    <button type="button" on.click={on.cancel()}>"Cancel"</button>
    <button class="primary">"Save"</button>
  </footer>
}
