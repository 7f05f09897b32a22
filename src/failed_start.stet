// The reasons that an attempt is given when its program couldn't be started.
import ./bench { Trouble }

// Records keep these words, and resuming looks for them, even in an older grader's.
const opening = "couldn't start the program: "
const not_a_program = "the program is neither a binary nor a script with a #! line"

pub fn because(cause: Str) -> Trouble { Trouble { reason: "{opening}{cause}" } }

pub fn not_runnable() -> Trouble { Trouble { reason: not_a_program } }

pub fn matches(reason: Str) -> Bool { reason.starts_with(opening) or reason == not_a_program }
