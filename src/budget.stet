// How the time in a turn of the event loop is shared out.
//
// Every turn takes in one read of the source, and sends its updates to all the readers that keep
// up. That's never rationed. The work below grows with a crowd or with the list, and the next
// update has to wait for it. So each kind has a limit of its own, and what doesn't fit goes on in a
// later turn.
//
// Together they come to about 7 ms, or 10 ms while freeing is overdue. The clock is only read
// between pieces of work, so each kind can run over by one piece.

// Hearing newcomers' requests, and letting go of readers that leave partway through a snapshot.
pub const receiving = 250us

// Sending to readers that have only just fallen behind, as when a burst fills their sockets.
pub const in_burst = 2ms

// Sending to the other readers that are behind, and to newcomers.
pub const catching_up = 3ms

// Picking out the orders for snapshots of chosen symbols. It's also the most that one excerpt
// takes, so a turn can have up to twice this.
pub const sifting = 1ms

// Freeing what readers have abandoned. A burst takes many turns, and its last update waits for this
// at each. So it's short, unless Discards finds that it's overdue.
pub const freeing = 500us
pub const overdue_freeing = 4ms
