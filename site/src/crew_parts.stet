// How a crew is shown wherever it's named.
import ../../src/crews { Crew }

pub view CrewName(crew: Crew) {
  <span class="named"><CrewMark crew={crew}/>{crew.name}</span>
}

// The style sheet draws the initial, so that it isn't read out or copied with the name.
pub view CrewMark(crew: Crew) {
  <span
    class="crew-mark color-{crew.color.name}"
    data-initial={initial(crew.name)}
    aria-hidden="true"
  ></span>
}

fn initial(name: Str) -> Text {
  for letter in (name.strip_prefix("The ") else name).trim().chars { return "{letter}" }
  ""
}
