# Notes

## Open questions
None.

## Rules that must always hold
These are in a reader's words.
1. My snapshot and the updates after it give me exactly the distributor's orders in my symbols, at that
   sequence number, and so does what `list` prints. No order or update is missing or repeated, my updates
   are in order, and my snapshot is never from before I attached.
2. I never get half a message, even when I'm switched to a new snapshot. My pipe never gets half a
   line, however `attach` or `list` ends, and a signal ends either at once even if I'm not reading.
3. If the source has a gap, or sends `end` partway through a refresh, I'm told that I'm stale, before any
   `end`. Nothing says otherwise until a full refresh has arrived.
4. No other reader changes my list or holds up my feed, whether it joins, chooses symbols, is slow or
   stuck, catches up or exits. Neither its choice of symbols nor a `list` changes my lines, and my
   snapshot never waits for it to read. The limits under "Delay and memory" say what counts as held up,
   and README.md gives the costs that are allowed, under "Speed".
5. I only lose updates to a new snapshot when I'm far behind and my snapshot is smaller than my
   backlog, or when the source itself broke off or replaced the list.
6. An accepted update that doesn't touch my list never sends me anything, adds to my lag or costs me my
   backlog.
7. The report of my lag never makes me look more current than I am, and never puts me more than
   32 KiB of lines behind where I am.
8. I get `end` only if the source sent it, or `serve` got SIGTERM before the feed was cut off.

## Other rules

### The source
- A line ends in LF or CR LF, and has at most 4,096 bytes, counting that ending. It's too long as soon as
  4,096 bytes have come with no LF. Readers always get LF.
- SEQ, ID and COUNT are whole numbers below 2^63, passed on without leading zeros, so `007` and `7`
  are one order. A symbol is printable ASCII. Prices and quantities are decimals, passed on as they
  were spelled. Only a price can be negative.
- An update with a repeated or earlier sequence number is a gap.
- A line that can't be understood counts as a gap. That includes a blank one, one that's too long and
  a last one with no ending. So does adding an open order, or changing or removing an unknown one.
- The distributor doesn't ask for a refresh. It logs the gap, and waits for the source to send one.
- A refresh may have any sequence number. One that isn't at the list's own makes readers stale until it's
  ready, and one that only confirms the list isn't passed on.

### Readers
- Whoever may write to the socket's file may attach, which the umask decides. The file stays after
  `serve` ends, and the next run replaces it.
- A reader's name is cut to 100 bytes, and its control characters are replaced.
- A symbol that's too long to choose only reaches readers of every symbol. One that looks like an option
  is written `--symbol=-X`.
- A reader that shuts down its own sending side counts as gone.
- Readers that are behind take turns, so a crowd of them catches up more slowly than one would. One whose
  socket a burst has filled doesn't queue with the rest for a quarter of a second.
- `attach` without a command exits with 1 if the feed is cut off, and with one that can't be run, 126 or
  127. It and `list` exit with 141 if their output is closed.

### Snapshots
- A snapshot's orders come in no particular order, so it doesn't show their time priority.
- Only `stale` interrupts a snapshot, so a reader that's slower than the feed still gets whole lists. One
  that's stuck in a snapshot keeps that old list in memory.
- A newcomer to a stale feed gets `stale`, and no list until the refresh.
- On a busy feed, a snapshot that would begin soon after another waits, and then begins with all those
  that have waited. That's up to 0.2 s after the last for each million orders, or 0.8 s while the source
  is ahead of `serve`. After three such groups, the next also waits until `serve` has picked out their
  symbols' orders. A lone newcomer doesn't wait, and nor does anyone once the feed is over.
- If readers hang and exit faster than their lists can be freed, new connections, `status` included,
  wait until there are no more such lists than `serve` has ever had connections at once.

### `list` and `status`
- `list` gives the list from when its snapshot began. It fails as on any stale feed if a gap interrupts
  that snapshot, or after a cut inside a line.
- Until it has the whole list, `list` is an ordinary reader, which `status` calls `list`. It then adds 5
  to its niceness while it sorts and prints.
- `status` lists a reader until its connection closes, which is once all the feed is in its socket.
- The first line of `status` says `stale` if the feed is, even once it has ended or been cut off.

### Stopping
- `serve` exits with 1 if the feed was stale at its end, or the socket is in use.
- Whoever attached before the feed finished is a reader, even if `serve` hadn't heard it yet. One that
  attaches later is served too, unless `serve` is already exiting. One that the limit on open files
  has kept waiting until the end may get nothing.
- At a signal, `serve` takes in at most 4 MiB of waiting input. A line or a refresh that a signal
  interrupts doesn't make the feed stale. Nor does a refresh whose input stops between two lines.
- Of two signals that come at the same instant, either may count as the first.
- A signal that was ignored when `serve` started stays ignored, as SIGHUP is under `nohup`, and SIGINT
  after a script's `&`.

### Delay and memory
The times are for an otherwise idle machine.
- With a million orders, readers that abandon their snapshots add at most 20 ms to an update, however
  many do so at once. Their lists are free for reuse within a few seconds, whether the source is busy or
  silent. After that, a quiet `serve` sleeps.
- With a million orders in 500 symbols, a newcomer for one symbol has its `ready` within a quarter of a
  second. Twenty at once add at most 20 ms to an update, and so does `status` while they're paused.
- With a million orders and 100,000 updates a second, 200 newcomers for a symbol each, or twenty for
  every symbol, have their lists within ten seconds. They put no reader over a quarter of a second late,
  and `serve` stays under 600 MB.
- While 200 readers catch up on 500,000 updates, 99 in 100 of another reader's updates take at most 20 ms.
- With 5,000 orders and 200 readers paused on one symbol, a burst of 1,500 updates to it typically takes
  at most 5 ms, and `serve` stays under 100 MB. Readers of the same symbols share one backlog, whatever
  order they named them in.
- While a reader is paused, updates to other symbols don't make `serve` grow without limit.
