// The lock that lets one write run at a time, at all instances of the server.
import server/auth
import server/db { Tx }
import server/owned

// The whole group, as something to lock.
type Group {}
Group is auth.TenantKind { name = "group" }

// Waits for the lock, and keeps it until the transaction ends. It doesn't wait if this transaction
// has it already, and does nothing in one that only reads.
pub fn acquire(edit tx: Tx) { tx.lock(owned.any_tenant<Group>("group")) }
