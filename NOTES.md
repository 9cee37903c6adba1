# Notes

## Open questions
None.

## Rules that must always hold
1. My snapshot and the updates after it give me exactly the distributor's orders in my symbols, at that
   sequence number. None of my updates is missing, repeated or out of order.
2. I never get half a message, even when I'm switched to a new snapshot. My pipe never gets half a
   line, however `attach` or `list` ends, and a signal ends either at once even if I'm not reading.
3. If the source has a gap, I'm told that I'm stale, and nothing says otherwise until a full refresh
   has arrived.
4. A newcomer, or a reader that's slow, is stuck, stops being stuck or exits, never holds up my feed.
   With a million orders, on an idle machine, readers that abandon their snapshots add at most 20 ms
   to an update, however many do so at once. The figures for other crowds are below, and README.md gives
   the costs that may stay.
5. I only lose updates to a new snapshot when I'm far behind and my snapshot is smaller than my
   backlog, or when the source itself broke off or replaced the list.
6. The report of my lag never makes me look more current than I am, and never puts me more than
   32 KiB of lines behind where I am.
7. I get `end` only if the source sent it, or `serve` got SIGTERM before the feed was cut off.
8. An accepted update that doesn't touch my list never sends me anything, adds to my lag or costs me my
   backlog.
9. No reader's choice of symbols changes my lines or holds up my feed.
10. What `list` prints is exactly the distributor's orders in my symbols, at that sequence number, each
    once.
11. Taking a list changes no other reader's lines.
12. If the source sends `end` partway through a refresh, I'm told that I'm stale before I get `end`.
13. My snapshot is never from before I attached, and never waits for another reader to read.
14. Other readers joining, pausing or catching up never change my list.

## Other rules
- The feed is the lines of text that README.md lists. A venue needs an adapter in front of it.
- A repeated or earlier sequence number is a gap, in a `skip` too. Like an update, a `skip` spoils an
  unfinished refresh, and doesn't mend a stale feed.
- A reader gets `skip` just before an update that isn't numbered one above its last update or `ready`,
  and never otherwise. So the source's own are merged, or dropped if no update follows, and none comes
  before a refresh.
- A refresh that replaces the list with no gap counts as 1 in every reader's LAG.
- `list` gives the list from when its snapshot began, by ID.
- On a stale feed, `list` prints nothing and exits with 1, even after a cut inside a line. So it does if
  a gap interrupts its snapshot. It doesn't wait for a refresh.
- Until it has the whole list, `list` is an ordinary reader, which `status` calls `list`. It
  disconnects before it prints anything, and adds 5 to its niceness while it sorts and prints. Like
  `attach`, it exits with 141 if its output is closed.
- A reader may choose up to 1,000 different symbols, each of 1 to 64 printable ASCII characters with no
  space. A longer symbol in the feed only reaches readers of every symbol. One that looks like an
  option is written `--symbol=-X`.
- A `change` that moves an order into a reader's symbols arrives as `add`, and out of them as `remove`.
- While a reader is paused, updates to other symbols don't make `serve` grow without limit.
- With a million orders in 500 symbols, on an idle machine, a newcomer for one symbol has its `ready`
  within a quarter of a second. Twenty at once add at most 20 ms to an update, and so does `status`
  while they're paused.
- The distributor doesn't ask for a refresh. It logs the gap, and waits for the source to send one.
- A line from the source ends in LF or CR LF, and has at most 4,096 bytes, counting that ending.
  It's too long as soon as 4,096 bytes have come with no LF. Readers always get LF.
- A line that can't be understood counts as a gap. That includes a blank one, one that's too long and
  a last one with no ending. So does adding an open order, or changing or removing an unknown one.
- SEQ, ID and COUNT are whole numbers below 2^63, passed on without leading zeros, so `007` and `7`
  are one order. A symbol is printable ASCII. Prices and quantities are decimals, passed on as they
  were spelled. Only a price can be negative.
- A refresh counts only if it's whole: COUNT different orders, with no other line among them. It may
  have any sequence number. One that isn't at the list's own makes readers stale until it's ready, and
  one that only confirms the list isn't passed on.
- A snapshot's orders come in no particular order, so it doesn't show their time priority.
- `stale` goes ahead of a reader's backlog, which is dropped, but behind what's already in its socket.
  A newcomer to a stale feed gets `stale`, and no list until the refresh.
- Only `stale` interrupts a snapshot, so a reader that's slower than the feed still gets whole lists.
- On a busy feed, a snapshot that would begin soon after another waits, and then begins with all those
  that have waited. That's up to 0.2 s after the last for each million orders, or 0.8 s while the source
  is ahead of `serve`. After three such groups, the next also waits until `serve` has picked out their
  symbols' orders. A lone newcomer doesn't wait, and nor does anyone once the feed is over.
- With a million orders and 100,000 updates a second, 200 newcomers for a symbol each, or twenty for
  every symbol, have their lists within ten seconds. They put no reader over a quarter of a second late,
  and `serve` stays under 600 MB.
- Readers that are behind take turns, so a crowd of them catches up more slowly than one would. While 200
  catch up on 500,000 updates, 99 in 100 of another reader's updates take at most 20 ms. A reader that
  keeps up never waits for a share, and one whose socket a burst has filled doesn't queue with the rest
  for a quarter of a second.
- No reader is dropped for being slow. One that's stuck in a snapshot keeps that old list in memory.
- Readers that chose the same symbols, in any order, share one backlog. With 200 paused on one symbol, a
  burst of 1,500 updates to it typically takes at most 5 ms, and `serve` stays under 100 MB with 5,000
  orders. Each different choice keeps a backlog of its own.
- The list of an abandoned snapshot is free for reuse within a few seconds, whether the source is busy
  or silent. After that, a quiet `serve` sleeps.
- If readers hang and exit faster than their lists can be freed, new connections, `status` included,
  wait until there are no more such lists than `serve` has ever had connections at once.
- A reader that shuts down its own sending side counts as gone.
- A reader's name is cut to 100 bytes, and its control characters are replaced.
- `status` lists a reader until its connection closes, which is once all the feed is in its socket.
- When the source ends or is cut off, `serve` goes on until every reader has been sent the rest. After
  SIGINT, SIGTERM or SIGHUP they get two seconds, and then it ends by that signal, even if the feed was
  cut off.
- A later signal, even a second Ctrl-C, changes neither those two seconds nor the signal that `serve`
  ends by. Of two that come at the same instant, either may count as the first.
- A signal that was ignored when `serve` started stays ignored, as SIGHUP is under `nohup`, and SIGINT
  after a script's `&`.
- Whoever attached before the feed finished is a reader, even if `serve` hadn't heard it yet. One that
  attaches later is served too, unless `serve` is already exiting. One that the limit on open files
  has kept waiting until the end may get nothing.
- At a signal, `serve` first takes in the input that is already waiting, up to 4 MiB, to see whether
  the source has ended or been cut off. It leaves the user's own terminal unread. A line or a refresh
  that a signal interrupts doesn't make the feed stale. Nor does a refresh whose input stops between
  two lines.
- The first line of `status` says `stale` if the feed is, even once it has ended or been cut off.
- `serve` exits with 1 if the feed was stale at its end, or the socket is in use. `attach` without a
  command exits with 1 if the feed is cut off, and with one that can't be run, 126 or 127.
- Whoever may write to the socket's file may attach, which the umask decides. The file stays after
  `serve` ends, and the next run replaces it.
