// Ids for new rows.
import codec
import sha256
import server/backend { Tx }

// The store's own ids begin with a counter, whose gaps could hint at sessions that are
// hidden from a member. A hash keeps the id unguessable, and drops that order.
pub fn new_id(edit tx: Tx) -> Text { codec.hex(sha256.sha256(tx.new_id())[..12]) }
