# Reviews

## 2027-01-08, at eaa289a
One bug, which is a delay. I saw no wrong list, lost update, half message or panic.

### Bug: readers that catch up on a backlog hold up everyone else
**Input.** The list is made by `add K K ACME buy 10.25 100`, for K from 1 to 1,000,000. Ann attaches and
keeps up. Start 200 copies of `noon attach SOCKET -- cat > /dev/null`, wait until they're `current`, and
pause them with SIGSTOP. The source sends 500,000 scattered changes, which is less than a snapshot. Send
them all SIGCONT. The source now sends one change at a time, 2 ms after ann has the last.

**Right answer.** Ann's updates come about as fast as before. Rule 4 in NOTES.md says that a reader
that "stops being stuck" never holds up her feed, and README.md says that each reader that's reading
adds a few microseconds to a turn. This isn't one of the two costs that may stay. The rule's figure of
20 ms is only given for abandoned snapshots, so it's just a yardstick here.

**What it did.** For about five seconds, update after update took over 20 ms, and the worst took 59 and
77 ms in two runs. Each such reader cost `serve` over 200 microseconds for each of ann's updates. Her
lines were right. These are from four cores with nothing else running:

| Orders | Readers | Updates behind | Worst while paused | Worst as they read on | Most CPU time in `serve` for one |
|-|-|-|-|-|-|
| 1,000,000 | 20 | 500,000 | 3 ms | 14 ms | 6 ms |
| 1,000,000 | 50 | 500,000 | 3 ms | 27 ms | 13 ms |
| 1,000,000 | 200 | 500,000 | 3 ms | 77 ms | 44 ms |
| 1,000 | 1,000 | 20,000 | 3 ms | 283 ms | 177 ms |

By comparison, while 200 such readers loaded the million as a snapshot, an update typically took 1 ms.

### For the owner to decide
I saw each of these. README.md or NOTES.md allows them, but they could hurt a user.
1. **`list` can't tell "no orders" from "nothing heard yet".** Before the source's first line, as after
   a restart at noon, it prints `snapshot 0 0` and `ready 0`, and exits with 0. A risk check would see
   no open orders.
2. **One stuck reader keeps a dead feed answering.** With 100,000 orders and a reader that reads nothing,
   close the source. A new `serve` is refused, as the socket is in use, and `list` goes on giving the old
   list with exit code 0 and no warning. The ticket asks for that list. Only `status` says `cut off`.
3. **If that source is cut off inside a line, `list` gives nothing,** and exits with 1, as the feed is
   stale. The ticket says that it works after a cut. This is the open question in NOTES.md. An adapter
   that writes in blocks is likely to die that way.
4. **`end` inside a refresh passes for a good day.** After `add 1 1 ACME buy 1 1`, `snapshot 1 2`,
   `order 5 B buy 1 1` and `end`, readers get `end` with no `stale`, and `serve` exits with 0. Yet the
   source had begun to say that their list was wrong.
5. **`list` has no time limit.** It was still waiting, silently, after 65 s on a `serve` that had SIGSTOP.
   It also waits while `serve` is at its limit on open files.
6. **A paused reader hears of a gap late.** One read 229 KB of older lines before its `stale`.
7. **A million orders of 4 KB each took `list` 15 s,** against the ticket's five.

### What else I tried
- 360 random days against a separate model, with 1,783 runs of `list`. They mixed bursts, skips, gaps,
  refreshes that confirm, replace or go back, chosen symbols, slow and departing readers, four sizes of
  `--far` and four endings.
- IDs and sequence numbers at 2^63, symbols that look like options or messages, 1,000 and 1,001 symbols,
  the longest line, CR LF, a byte order mark, the same saved list twice, and names that aren't UTF-8.
- `list` on a million orders with five patterns of ID (0.8 to 1.2 s), beside 3,000 stuck readers (1.4 s),
  and twenty at once. After 2,100 smaller lists in a row, `serve` hadn't grown.
- `list` into a full, closed or nonblocking output, and with `serve` killed or ended partway through.
- A socket that's a link, an ordinary file or removed while in use, three `serve`s racing for one, and
  `serve` fed by itself. A file, a pipe and a socket as the source, and a reader that floods its socket.
- `status` after each of 4,000 updates, which was exact, and 300 readers whose `serve` was killed or ran
  out of time, none of which got half a line.

## 2027-01-08, a second review, at ad8d66b
Two more bugs. The code hasn't changed, so the one above still stands.

### Bug: a crowd of newcomers to a busy feed puts everyone seconds behind, and takes gigabytes
**Input.** The list is made by `add K K SN buy 10.25 100`, for K from 1 to 1,000,000, where N is K mod 500.
Ann attaches for Z, which has one more order, and keeps up. Every 5 ms the source changes the quantities
of 499 random orders, and then of hers. That's 100,000 updates a second, a fifteenth of README.md's rate.
Meanwhile, run:

    for i in $(seq 200); do noon attach SOCKET --symbol S$i -- cat > /dev/null & done

**Right answer.** Ann's updates come about as fast as before. SPEC.md says that "the feed keeps moving
for everyone else", and rule 4 that a newcomer never holds it up. README.md does allow one slow burst
after a newcomer, of 45 ms. I don't take that to cover a feed that's seconds late, and nothing warns of
the memory. NOTES.md's 20 ms for twenty newcomers is for an idle machine, so it's just a yardstick here.

**What it did.** In four runs, ann's updates came up to 6.7 to 9.6 s after the source was due to write
them, and she was late for 16 s of the feed or more in the two that ran that long. `serve` grew from
142 MB to nearly 5 GB, though no reader was slow and the 200 snapshots come to 13 MB. It recovered
afterward. These are from four cores with nothing else running:

| Updates a second | Who starts | Ann's worst delay | Peak of `serve` | Until all have a list |
|-|-|-|-|-|
| 100,000 | nobody, with those 200 already attached | 2 ms | 165 MB | |
| 100,000 | 1, for one symbol | 21 ms | 174 MB | under 0.5 s |
| 100,000 | 20, for a symbol each | 0.35 to 0.56 s | 0.6 GB | 1 to 2 s |
| 100,000 | 50, likewise | 1.7 s | 1.3 GB | 4 s |
| 100,000 | 200, likewise | 6.7 to 9.6 s | 4.7 to 5.0 GB | 18 to 22 s |
| 100,000 | 200 runs of `list --symbol` at once | 6.6 s | 4.9 GB | 19 s |
| 100,000 | 200, for every symbol | 8.2 s | 6.3 GB | 28 s |
| 20,000 | 500, for a symbol each | 0.46 s | 5.9 GB | 22 s |
| 200 | 200, for a symbol each | 25 ms | 151 MB | 1.4 s |

### Bug: ending `attach` gives its pipe half a line, which can pass for a price
**Input.** The source sends `add 1 1 ACME buy 987.25 100`, and stays open. Start this, where the `sleep`
stands for a command that's behind:

    timeout 0.4 noon attach SOCKET | { sleep 0.5; examples/best_bid.py ACME; }

After 0.1 s, the source sends `change K 1 ACME buy 987.25 100`, for K from 2 to 10,000, in one burst.

**Right answer.** The command's input stops after a whole line, so it prints `ACME 987.25` and then says
that the feed broke off. Rule 2 is "I never get half a message". README.md recommends this pipe, and
says under "What's proved" that `attach` prints only whole lines.

**What it did.** In four runs of four, the input ended in `change 1841 1 ACME`, and the example printed
`ACME no bids` before it said that the feed broke off. With random quantities, 37 runs of 40 ended in
half a line. Seven gave a price that was never bid, such as `ACME 9` from `change 1799 1 ACME buy 9`,
eleven gave `no bids`, and one crashed the example. SIGINT, SIGHUP and SIGKILL cut a line as SIGTERM does,
and all four cut `list`'s too. A second `serve` on the pipe isn't fooled, and sends `stale malformed`.

### For the owner to decide
I saw each of these too. They go on from the seven above.

8. **Paused readers of chosen symbols hold up the others,** despite rules 4 and 9. With 200 paused on one
   symbol, a burst of 1,500 updates to it took up to 40 ms to reach ann, much as README.md says. With
   1,000 it typically took 110 ms, and `serve` had 1.3 GB after just 45,000 updates.
9. **A refused refresh leaves no trace while the feed is stale.** After a gap, I sent one with the wrong
   COUNT, and one with the price `1e2`. The log gave only the gap. So an operator can't tell that the
   venue has answered, or which line was at fault.
10. **Connections that never ask for anything are kept.** With a limit of 1,024 open files, 1,030 of them
    still shut out `attach` and `status` after 30 s. At `end`, that `attach` got nothing, as NOTES.md
    allows, and `serve` exited with 0.
11. **A refresh costs more than its quarter of a second when readers have chosen symbols.** On the busy
    feed above, a gap and its refresh put ann 0.44 s behind when she was alone, and 1.3 s beside the 200.
12. **A large `--far` is paid for even with no readers.** At 1,000,000,000, with 1,000 orders, 20 million
    updates took 2 GB. A newcomer's `stale` then came 0.37 s after the gap.
13. **The example can't follow a deep symbol.** With 100,000 bids, it took 5 s for 2,000 updates.

### What else I tried
- Sixty readers and lists that joined a million orders at sixty different sequence numbers, while orders
  moved between symbols at full speed. All their lines matched a separate model.
- SIGTERM to a busy `serve` 125 times, some after SIGSTOP and SIGCONT, with a file, a pipe, a FIFO, TCP
  and a terminal as its source. The reader always got `end`, and never `stale`.
- Lines of 4 KB to 200 KB whose last piece looks like `end` or a refresh, a line that never ends, and
  CR LF split between two reads.
- What a command inherits from `attach`: its signals, limits, descriptors, environment and odd
  arguments. Closed standard streams, and commands that can't be run.
- Names with escapes, both by `--name` and straight into the socket, and thirty odd paths for the socket.
- 400 to 1,100 stuck readers under a limit of 1,024 open files. `serve` slept, and all of them got `end`.
