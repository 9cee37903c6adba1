# Notes

## Open questions
- SPEC.md gives no format for the feed, so the program has its own: lines of text on standard input.
  A real venue needs an adapter in front of it.
- Is a repeated or earlier sequence number a harmless duplicate? Here it counts as a gap, because a
  source that has restarted its numbering looks the same, and ignoring that would corrupt the list.
- Who asks for the full refresh after a gap? The feed goes one way, so the distributor logs the gap
  and waits for the source to send one.

## Rules that must always hold
1. My snapshot and the updates after it give me exactly the distributor's list at that sequence
   number. No update is missing, repeated or out of order.
2. I never get half a message, even when I'm switched to a new snapshot.
3. If the source has a gap, I'm told that I'm stale, and nothing says otherwise until a full refresh
   has arrived.
4. A newcomer, or a reader that's slow or stuck, never holds up my feed.
5. I only lose updates to a new snapshot when I'm far behind and the snapshot is smaller than my
   backlog, or when the source itself broke off or replaced the list.
6. The report of my lag never makes me look more current than I am.
