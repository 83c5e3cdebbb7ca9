// The messages that callers and the bench exchange, each of which is one JSON object.
import json { Json }

pub type Request = status(NoDetails)
pub Request is Json { tag = :member("type") }

pub data NoDetails {}

pub type Reply = status(Status) | refused(Refusal)
pub Reply is Json { tag = :member("type") }

pub data Status { open_cycle: Int }

pub type Reason = malformed
pub data Refusal { reason: Reason, detail: Text }

pub fn refused(reason: Reason, detail: Str) -> Reply { :refused(Refusal { reason, detail }) }
