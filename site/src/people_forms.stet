// The forms that invite someone, and change what they do.
import editing { Draft }
import widgets/dialog
import ../../share/roles { Role }
import ../../src/crews
import ../../src/people { Job, Person }
import ../../src/restaurants
import ./layout { Field }

pub view InviteDialog(restaurant: Text, roles_to_give: List<Role>, on.close) {
  var job = Draft<Job>.blank()
    .preset((edit new) => new.set(Job { role: :member, restaurant_id: restaurant }))

  <dialog.Dialog aria-label="Invitation" on.close={on.close()}>
    <form
      edits={edit @job}
      key={restaurant}
      on.submit={
        _ = await Server.people.invite(form)
        on.close()
      }
    >
      <hgroup>
        <h2>"Invitation"</h2><p>"They'll get an email with a link to choose a password."</p>
      </hgroup>
      <Field label="Their name" name="name" required autocomplete="off" autofocus/>
      <Field label="Their email" name="email" type="email" required autocomplete="off"/>
      <JobFields job={edit @job} roles_to_give={roles_to_give}/>
      <footer>
        <button type="button" on.click={on.close()}>"Cancel"</button>
        <button class="primary">"Send invitation"</button>
      </footer>
    </form>
  </dialog.Dialog>
}

pub view JobDialog(person: Person, roles_to_give: List<Role>, on.close) {
  var job = Draft.of(person.job)

  <dialog.Dialog aria-label="Role and crew" on.close={on.close()}>
    <form
      edits={edit @job}
      key={person.id}
      on.submit={
        await Server.people.set_job(person.id, form)
        on.close()
      }
    >
      <h2>{person.name}</h2>
      <JobFields job={edit @job} roles_to_give={roles_to_give}/>
      <footer>
        <button type="button" on.click={on.close()}>"Cancel"</button>
        <button class="primary">"Save"</button>
      </footer>
    </form>
  </dialog.Dialog>
}

view JobFields(edit job: Draft<Job>, roles_to_give: List<Role>) {
  live role = @job.role.value() else :member
  live places = Server.restaurants.list()

  <label>
    "Their role"
    <select value={edit @job.role}>
      for choice in roles_to_give { <option value={choice.name}>{choice.label}</option> }
    </select>
  </label>
  if @role is :admin {
    <p class="muted">"An admin can demote or disable any other admin, including you."</p>
  } else if roles_to_give.has(:admin) and @places is some(places) {
    <label>
      "Their restaurant"
      <select value={edit @job.restaurant_id} required on.change={@job.crew_id.set(none)}>
        <option value="">"Choose a restaurant"</option>
        for place in places { <option value={place.id}>{place.details.name}</option> }
      </select>
    </label>
  }
  if @role.is_in_a_crew() and not @job.restaurant_id.text().is_empty() {
    <CrewField restaurant={@job.restaurant_id.text()} crew_id={edit @job.crew_id}/>
  }
}

view CrewField(restaurant: Text, edit crew_id: Draft<Text?>) {
  live choices = Server.crews.list(restaurant)

  if @choices is some(choices) {
    <label>
      "Their crew"
      <select value={edit @crew_id} required>
        <option value="">
          if choices.is_empty() { "Add a crew first" } else { "Choose a crew" }
        </option>
        for crew in choices { <option value={crew.id}>{crew.name}</option> }
      </select>
    </label>
  }
}
