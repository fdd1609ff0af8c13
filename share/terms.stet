// What an apprentice is given for a test piece. A form shows the message after each `where`.
import ./setup { max_shafts }

pub type Shafts = Int where 1 <= it <= max_shafts, "Give from the pattern's fewest shafts to 16."
pub type Attempts = Int where 1 <= it <= 5, "Give from 1 to 5 attempts."
pub type Minutes = Int where 5 <= it <= 180, "Give from 5 to 180 minutes."

pub data Terms { shafts: Shafts, attempts: Attempts, minutes: Minutes }

// The first moment that's too late for a sitting.
pub fn Terms.deadline(self, started: Moment) -> Moment { started + 1m * @minutes }
