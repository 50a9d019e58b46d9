// What a leader says about a shift.
import time
import ./shares { Share }
import ./slots { Daypart, Slot }

// A form shows the message that follows each `where`.
pub type Served = Int where 1 <= it <= 99_999, "Enter a whole number from 1 to 99,999."
pub type Remade = Int where 0 <= it <= 99_999, "Enter a whole number from 0 to 99,999."

pub data Report { date: time.Date, daypart: Daypart, served: Served, remade: Remade }
  where remade <= served, "You can't remake more orders than you served."

pub fn Report.slot(self) -> Slot { Slot.on(@date, @daypart) }

pub fn Report.remakes(self) -> Share { Share { part: @remade, whole: @served } }

// A shift that was worked later has a higher number.
pub fn Report.sequence(self) -> Int { @date.day_number() * Daypart.all.size + Int(@daypart) }
