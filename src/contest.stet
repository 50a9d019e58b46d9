// The contest itself: which shifts are matches, who wins them, and what that adds up to. Nothing
// here is saved, so the results always follow from the shifts as they are now.
import ../share/records { Outcome, Record }
import ../share/slots { Slot }
import ./fairness { beats, crew_tally, is_match, recorded, shift_tally, shifts_with_a_match }
import ./state { Shift }

// The shifts in a heat are like for like.
data Heat { restaurant_id: Text, slot: Slot }

fn heat_of(shift: Shift) -> Heat {
  Heat { restaurant_id: shift.restaurant_id, slot: shift.report.slot() }
}

fn plays_in(shift: Shift, heat: Heat) -> Bool { shift.is_verified() and heat_of(shift) == heat }

// Says how `ours` did against `theirs`, or gives none if they aren't a match.
pub fn outcome(ours: Shift, theirs: Shift) -> Outcome? {
  claim (result is none) == (not is_match(ours, theirs))
  claim (result is some(:win)) == (is_match(ours, theirs) and beats(ours, theirs))
  claim (result is some(:loss)) == (is_match(ours, theirs) and beats(theirs, ours))

  if ours.is_verified() and plays_in(theirs, heat_of(ours)) {
    outcome_in_heat(ours, theirs)
  } else {
    none
  }
}

fn outcome_in_heat(ours: Shift, theirs: Shift) -> Outcome? {
  if ours.crew_id == theirs.crew_id { return none }
  (our_share, their_share) = (ours.report.remakes(), theirs.report.remakes())
  if our_share.is_below(their_share) { return :win }
  if their_share.is_below(our_share) { :loss } else { :draw }
}

// Sorting the shifts into heats saves comparing each one with every other.
pub type Contest { pub readonly shifts: List<Shift>, heats: Map<Heat, List<Shift>> }
  claim every heat: Heat {
    (@heats.get(heat) else []) == @shifts.filter(it => plays_in(it, heat))
  }

pub fn Contest.new(take shifts: List<Shift>) -> Contest {
  claim result.shifts == shifts

  var heats = Map<Heat, List<Shift>>()
  for done, shift in shifts {
    invariant every heat: Heat {
      (heats.get(heat) else []) == shifts[..done].filter(it => plays_in(it, heat))
    }

    if shift.is_verified() { heats.get_or_insert(heat_of(shift), []).push(shift) }
  }

  Contest { shifts, heats }
}

pub fn Contest.shift_record(self, ours: Shift) -> Record {
  claim every ending: Outcome {
    recorded(result, ending) == shift_tally(@shifts, ours, ending)
  }

  Record { wins: @count(ours, :win), draws: @count(ours, :draw), losses: @count(ours, :loss) }
}

fn Contest.count(self, ours: Shift, wanted: Outcome) -> Size {
  claim result == @shifts.count(theirs => outcome(ours, theirs) == wanted)

  if not ours.is_verified() { return 0 }
  heat = heat_of(ours)
  proof only_its_heat_matters(@shifts, ours, heat, wanted)
  rivals = @heats.get(heat) else return 0
  rivals.count(theirs => outcome_in_heat(ours, theirs) == wanted)
}

proof fn only_its_heat_matters(all: [Shift], ours: Shift, heat: Heat, wanted: Outcome) {
  require plays_in(ours, heat)
  claim all
      .filter(it => plays_in(it, heat))
      .count(theirs => outcome_in_heat(ours, theirs) == wanted)
    == all.count(theirs => outcome(ours, theirs) == wanted)

  if all.size > 0 {
    only_its_heat_matters(all[..all.size - 1], ours, heat, wanted)
  }
}

// A crew's record is the sum of its shifts' records.
pub fn Contest.crew_record(self, crew_id: Str) -> Record {
  claim every ending: Outcome {
    recorded(result, ending) == crew_tally(@shifts, crew_id, ending)
  }

  var record = Record {}
  for shift in @shifts {
    if shift.crew_id == crew_id { record.add(@shift_record(shift)) }
  }

  record
}

pub fn Contest.count_shifts_with_a_match(self, crew_id: Str) -> Size {
  claim result == shifts_with_a_match(@shifts, crew_id)

  @shifts.count(shift => shift.crew_id == crew_id and @has_a_rival(shift))
}

fn Contest.has_a_rival(self, ours: Shift) -> Bool {
  claim result == @shifts.any(theirs => is_match(ours, theirs))

  if not ours.is_verified() { return false }
  rivals = @heats.get(heat_of(ours)) else return false
  rivals.any(theirs => theirs.crew_id != ours.crew_id)
}
