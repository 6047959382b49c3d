// The plan, which is kept in this browser. Every change to it goes through this file.
import storage
import ../rules/example
import ./today

live slot = storage.slot("plan", example.family(today.night))

pub live plan = @slot.value
pub live agreement = @plan.agreement
