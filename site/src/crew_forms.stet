// Where a manager adds, edits and removes crews.
import calls
import editing { Draft }
import icons { Icon }
import widgets/dialog
import ../../src/crews { Color, Crew, CrewDetails }
import ./crew_parts { CrewMark }
import ./layout { Field }

pub view CrewList(restaurant: Text, all_crews: List<Crew>) {
  var is_adding = false
  live free_color = Color.all.first_where(color => not all_crews.any(crew => crew.color == color))

  <section class="stack">
    <header class="row">
      <h2>"Crews"</h2>
      <button class="end" on.click={@is_adding = true}>
        <Icon name={icons.plus}/>"Add a crew"
      </button>
    </header>
    if all_crews.size < 2 { <p class="empty">"It takes two crews to make a contest."</p> }
    <ul class="crew-cards">
      for crew in all_crews { <CrewCard crew={crew}/> }
    </ul>
    if @is_adding {
      <NewCrew
        restaurant={restaurant}
        color={@free_color else :tomato}
        on.close={@is_adding = false}
      />
    }
  </section>
}

view CrewCard(crew: Crew) {
  live decision = calls.deciding_on(crew)
  var is_editing = false

  <li class="card">
    <CrewMark crew={crew}/>
    <strong>{crew.name}</strong>
    <button
      class="ghost icon"
      aria-label="Edit {crew.name}"
      data-tip="Edit"
      on.click={@is_editing = true}
    >
      <Icon name={icons.pencil}/>
    </button>
    <button
      class="ghost icon"
      aria-label="Remove {crew.name}"
      data-tip="Remove"
      on.click={
        if await dialog.confirm("Remove {crew.name}?", accept: "Remove", is_destructive: true) {
          await Server.crews.remove(@decision.seen)
        }
      }
    >
      <Icon name={icons.trash_2}/>
    </button>
    if @is_editing { <CrewEditor crew={crew} on.close={@is_editing = false}/> }
  </li>
}

view NewCrew(restaurant: Text, color: Color, on.close) {
  var draft = Draft<CrewDetails>.blank().preset((edit new) => new.color.set(color))

  <dialog.Dialog aria-label="New crew" on.close={on.close()}>
    <form
      edits={edit @draft}
      key={restaurant}
      on.submit={
        _ = await Server.crews.add(restaurant, form)
        on.close()
      }
    >
      <h2>"New crew"</h2>
      <CrewFields draft={edit @draft} on.cancel={on.close()}/>
    </form>
  </dialog.Dialog>
}

view CrewEditor(crew: Crew, on.close) {
  var draft = Draft.of(CrewDetails { name: crew.name, color: crew.color })

  <dialog.Dialog aria-label="Edit crew" on.close={on.close()}>
    <form
      edits={edit @draft}
      key={crew.id}
      on.submit={
        await Server.crews.update(crew.id, form)
        on.close()
      }
    >
      <h2>"Edit crew"</h2>
      <CrewFields draft={edit @draft} on.cancel={on.close()}/>
    </form>
  </dialog.Dialog>
}

view CrewFields(edit draft: Draft<CrewDetails>, on.cancel) {
  <Field label="Crew name" value={edit @draft.name} required autofocus/>
  <fieldset class="swatches">
    <legend>"Color"</legend>
    for color in Color.all {
      <input
        type="radio"
        class="color-{color.name}"
        aria-label={color.name}
        value={color.name}
        checked={edit @draft.color}
      />
    }
  </fieldset>
  <footer>
    <button type="button" on.click={on.cancel()}>"Cancel"</button>
    <button class="primary">"Save"</button>
  </footer>
}
