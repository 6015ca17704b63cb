// The tests that `State.rules` makes of every change.
import server/saved_state { Tx }
import ./roles { Role }

pub fn is_by_coordinator(tx: Tx) -> Bool { tx.role >= Role.coordinator.rank() }

pub fn is_by(tx: Tx, person_id: Str) -> Bool { person_id == tx.user_id }
