// Tunes the temperatures of a parallel tempering run.

pub module

import ./ladder

must only panic explicitly

pub type LadderError = ladder.LadderError
