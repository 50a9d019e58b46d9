// The crews in order, on a menu board.
import ../../src/rounds { Round }
import ../../src/scoreboard { Standing }
import ./crew_parts { CrewMark }
import ./periods { in_period }
import ./record_parts { percentage, RecordBar }
import ./round_parts { shortfall }

pub view Leaderboard(
  restaurant: Text,
  standings: List<Standing>,
  own_crew_id: Text?,
  round: Round? = none,
) {
  <ol class="board" aria-label="Standings">
    for standing in standings key standing.crew.id {
      Standing { crew, place, record, shift_count, shifts_needed } = standing
      <li class.first={place == 1} class.own={own_crew_id == crew.id}>
        <span class="place">
          if place is some(number) { "{number}" } else { "–" }
        </span>
        <CrewMark crew={crew}/>
        <span class="who">
          <a
            class="covering"
            href={in_period("/at/{restaurant}/crews/{crew.id}", round_id: round?.id)}
          >
            <strong>{crew.name}</strong>
          </a>
          <small>
            if own_crew_id == crew.id { <b>"Your crew"</b> " · " }
            "{shift_count.with_noun("shift", "shifts")} · {record.matches().with_noun("match", "matches")}"
          </small>
          if shifts_needed > 0 {
            <small class="shortfall">{shortfall(shifts_needed, round)}</small>
          }
        </span>
        <RecordBar record={record}/>
        <span class="percentage">{percentage(record)}</span>
      </li>
    }
  </ol>
}
