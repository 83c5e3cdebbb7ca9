// The messages that callers and the bench exchange, each of which is one JSON object.
import json { Json }
import ./computer { Computer }
import ./panel { Command, Verdict }

pub type Request = command(Command) | status | reinstate(ComputerChoice)
pub Request is Json { tag = :member("type") }

pub data ComputerChoice { computer: Computer }

pub type Reply = report(Report) | waiting(Waiting) | status(Status) | refused(Refusal)
pub Reply is Json { tag = :member("type") }

// What happened in one cycle.
pub data Report { cycle: Int, vote: Verdict }

// The command is held, and its report will follow.
pub data Waiting { cycle: Int, missing: List<Computer> }

pub data Status { open_cycle: Int, missing: List<Computer>, sidelined: List<Computer> }

pub type Reason = malformed | not_allowed | wrong_cycle | changed_command

// `open_cycle` lets a computer that has lost count join in again.
pub data Refusal { reason: Reason, detail: Text, open_cycle: Int }
