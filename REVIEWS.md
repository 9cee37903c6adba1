# Reviews

## 2027-01-08, at eaa289a
One bug, which is a delay. I saw no wrong list, lost update, half message or panic.

### Bug: readers that catch up on a backlog hold up everyone else
**Input.** The list is made by `add K K ACME buy 10.25 100`, for K from 1 to 1,000,000. Ann attaches and
keeps up. Start 200 copies of `noon attach SOCKET -- cat > /dev/null`, wait until they're `current`, and
pause them with SIGSTOP. The source sends 500,000 scattered changes, which is less than a snapshot. Send
them all SIGCONT. The source now sends one change at a time, 2 ms after ann has the last.

**Right answer.** Ann's updates come about as fast as before. Rule 4 in NOTES.md says that a reader
that "stops being stuck" never holds up her feed, and README.md says that each reader that's reading
adds a few microseconds to a turn. This isn't one of the two costs that may stay. The rule's figure of
20 ms is only given for abandoned snapshots, so it's just a yardstick here.

**What it did.** For about five seconds, update after update took over 20 ms, and the worst took 59 and
77 ms in two runs. Each such reader cost `serve` over 200 microseconds for each of ann's updates. Her
lines were right. These are from four cores with nothing else running:

| Orders | Readers | Updates behind | Worst while paused | Worst as they read on | Most CPU time in `serve` for one |
|-|-|-|-|-|-|
| 1,000,000 | 20 | 500,000 | 3 ms | 14 ms | 6 ms |
| 1,000,000 | 50 | 500,000 | 3 ms | 27 ms | 13 ms |
| 1,000,000 | 200 | 500,000 | 3 ms | 77 ms | 44 ms |
| 1,000 | 1,000 | 20,000 | 3 ms | 283 ms | 177 ms |

By comparison, while 200 such readers loaded the million as a snapshot, an update typically took 1 ms.

### For the owner to decide
I saw each of these. README.md or NOTES.md allows them, but they could hurt a user.
1. **`list` can't tell "no orders" from "nothing heard yet".** Before the source's first line, as after
   a restart at noon, it prints `snapshot 0 0` and `ready 0`, and exits with 0. A risk check would see
   no open orders.
2. **One stuck reader keeps a dead feed answering.** With 100,000 orders and a reader that reads nothing,
   close the source. A new `serve` is refused, as the socket is in use, and `list` goes on giving the old
   list with exit code 0 and no warning. The ticket asks for that list. Only `status` says `cut off`.
3. **If that source is cut off inside a line, `list` gives nothing,** and exits with 1, as the feed is
   stale. The ticket says that it works after a cut. This is the open question in NOTES.md. An adapter
   that writes in blocks is likely to die that way.
4. **`end` inside a refresh passes for a good day.** After `add 1 1 ACME buy 1 1`, `snapshot 1 2`,
   `order 5 B buy 1 1` and `end`, readers get `end` with no `stale`, and `serve` exits with 0. Yet the
   source had begun to say that their list was wrong.
5. **`list` has no time limit.** It was still waiting, silently, after 65 s on a `serve` that had SIGSTOP.
   It also waits while `serve` is at its limit on open files.
6. **A paused reader hears of a gap late.** One read 229 KB of older lines before its `stale`.
7. **A million orders of 4 KB each took `list` 15 s,** against the ticket's five.

### What else I tried
- 360 random days against a separate model, with 1,783 runs of `list`. They mixed bursts, skips, gaps,
  refreshes that confirm, replace or go back, chosen symbols, slow and departing readers, four sizes of
  `--far` and four endings.
- IDs and sequence numbers at 2^63, symbols that look like options or messages, 1,000 and 1,001 symbols,
  the longest line, CR LF, a byte order mark, the same saved list twice, and names that aren't UTF-8.
- `list` on a million orders with five patterns of ID (0.8 to 1.2 s), beside 3,000 stuck readers (1.4 s),
  and twenty at once. After 2,100 smaller lists in a row, `serve` hadn't grown.
- `list` into a full, closed or nonblocking output, and with `serve` killed or ended partway through.
- A socket that's a link, an ordinary file or removed while in use, three `serve`s racing for one, and
  `serve` fed by itself. A file, a pipe and a socket as the source, and a reader that floods its socket.
- `status` after each of 4,000 updates, which was exact, and 300 readers whose `serve` was killed or ran
  out of time, none of which got half a line.
