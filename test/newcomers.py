#!/usr/bin/env python3
"""What a crowd of newcomers costs a busy feed with a million orders in 500 symbols."""
import collections
import contextlib
import os
import random
import select
import signal
import subprocess
import time

from desk import IS_IDLE, Desk, begin_measuring, stopwatch
from harness import MILLION, PROGRAM, SOCKET, Distributor, attach_request, connect
from harness import market_ids, market_symbol

CROWD = 200 if IS_IDLE else 50
TICK = 0.005
MAX_LATENESS = 0.25
MAX_KB = 600_000_000 // 1024
ANNS_ORDER = MILLION + 1


def symbol_of(id):
    return "Z" if id == ANNS_ORDER else market_symbol(id)


class BusyFeed(Desk):
    """At each tick, the source changes 499 random orders in the market, and then ann's."""

    def __init__(self, distributor):
        super().__init__(distributor, MILLION + 1, symbol_of, anns_symbol="Z")
        self.changes, self.behind, self.worst = [], 0, 0

    def tick(self):
        """Sends the ticks that are due and fit in the pipe, and waits for ann and for the next."""
        began, ids = time.monotonic(), []
        count = min(1 + int(self.behind / TICK), 3)
        for _ in range(count):
            ids += [*self.random.choices(range(1, MILLION + 1), k=499), ANNS_ORDER]
        self.changes += enumerate(ids, self.sequence + 1)

        lateness = self.behind + self.relay(ids)
        assert lateness <= MAX_LATENESS, f"ann was {lateness:.2f} s late"
        self.worst, self.behind = max(self.worst, lateness), max(lateness - count * TICK, 0)
        if self.behind == 0:
            time.sleep(max(began + TICK - time.monotonic(), 0))

    def check_figures_until(self, have_their_lists):
        elapsed = stopwatch(self.distributor)
        while not have_their_lists():
            assert elapsed() <= 10
            for _ in range(10):
                self.tick()
        peak = self.distributor.peak_memory()
        print(f"{elapsed():.1f} s for the lists, {self.worst:.3f} s late at worst, {peak // 1000} MB")
        assert peak < MAX_KB

    def count_lists(self):
        return sum(row["NAME"] != "ann" and row["SEQUENCE"] != "-" for row in self.distributor.rows())

    def check_saved_lines(self, numbers, has_updates):
        changes = collections.defaultdict(list)
        for at, id in self.changes:
            changes[symbol_of(id)].append((at, id))
        for number in numbers:
            heading, *lines = open(f"lines{number}")
            start = int(heading.split()[1])
            quantities = dict.fromkeys(market_ids(number), 100)
            quantities.update((id, at) for at, id in changes[f"S{number}"] if at <= start)
            orders = {f"order {id} S{number} buy 10.25 {each}\n" for id, each in quantities.items()}
            assert heading == f"snapshot {start} 2000\n" and set(lines[:2000]) == orders
            later, last = [], start
            for at, id in changes[f"S{number}"]:
                if at > start:
                    later += [f"skip {at - 1}\n"] * (at > last + 1) + [self.change(at, id)]
                    last = at
            assert lines[2000:] == [f"ready {start}\n"] + [*later, "end\n"] * has_updates


@contextlib.contextmanager
def crowd_of(count, arguments):
    script = f'for i in $(seq {count}); do "$0" {arguments} & done; wait'
    with subprocess.Popen(["sh", "-c", script, PROGRAM], process_group=0) as shell:
        try:
            yield shell
        finally:
            if shell.poll() is None:
                os.killpg(shell.pid, signal.SIGKILL)


def many_attach_for_a_symbol_each(stuck_count):
    with Distributor() as distributor:
        feed = BusyFeed(distributor)
        _stuck = [connect(b"attach stuck\n") for _ in range(stuck_count)]
        with crowd_of(CROWD, f"attach {SOCKET} --symbol S$i -- cat > lines$i") as shell:
            feed.check_figures_until(lambda: feed.count_lists() == CROWD)
            distributor.send("end\n")
            shell.wait(60)
        feed.check_saved_lines(range(1, CROWD + 1), has_updates=True)


def many_list_a_symbol_each():
    with Distributor() as distributor:
        feed = BusyFeed(distributor)
        with crowd_of(CROWD, f"list {SOCKET} --symbol S$i > lines$i") as shell:
            feed.check_figures_until(lambda: shell.poll() is not None)
        feed.check_saved_lines(range(1, CROWD + 1), has_updates=False)


def twenty_attach_for_every_symbol():
    with Distributor() as distributor:
        feed = BusyFeed(distributor)
        with crowd_of(20, f"attach {SOCKET} -- cat > /dev/null"):
            feed.check_figures_until(lambda: feed.count_lists() == 20)


def twenty_list_every_symbol():
    with Distributor() as distributor:
        feed = BusyFeed(distributor)
        with crowd_of(20, f"list {SOCKET} | wc -l >> counts") as shell:
            feed.check_figures_until(lambda: shell.poll() is not None)
        assert open("counts").read().split() == [str(MILLION + 3)] * 20


def no_stream_of_snapshots_holds_up_the_feed_or_gives_an_old_list(ticks_apart, draw):
    """None of these reads its list. Each one leaves, or is stuck, once it has the first line."""
    with Distributor() as distributor:
        feed, attached_at, stuck = BusyFeed(distributor), {}, []
        choices = [[], ["S1"], ["S2", "S3"], *([f"S{number}"] for number in range(draw.choice([4, 499])))]

        def have_their_lists():
            for connection in select.select(attached_at, [], [], 0)[0]:
                kind, sequence, *_ = connection.recv(100).split()
                assert kind == b"snapshot" and int(sequence) >= attached_at.pop(connection)
                stuck.append(connection)
                if len(stuck) > 3:
                    stuck.pop().close()
            return not attached_at

        for _ in range(300 // ticks_apart):
            attached_at[connect(attach_request("new", draw.choice(choices)))] = feed.sequence
            for _ in range(ticks_apart):
                feed.tick()
            have_their_lists()
        feed.check_figures_until(have_their_lists)


def nor_do_readers_that_come_back_for_a_new_snapshot_one_after_another():
    with Distributor("--far", "0") as distributor:
        paused = [distributor.attach(f"r{number}", [f"S{number}"]).lines for number in range(1, 41)]
        feed = BusyFeed(distributor)
        for id in range(1, 41):
            feed.relay([id] * 10_000)
        distributor.wait_for(f"sequence {feed.sequence}:")
        for lines in paused:
            lines.buffer.read1(1 << 20)
            feed.tick()
            feed.tick()
        feed.check_figures_until(lambda: all(row["SNAPSHOTS"] != "1" for row in distributor.rows()[:40]))


begin_measuring()
for stuck_count in (0, 1):
    many_attach_for_a_symbol_each(stuck_count)
many_list_a_symbol_each()
twenty_attach_for_every_symbol()
if IS_IDLE:  # Only the time on the wall shows that they compete with serve for the cores.
    twenty_list_every_symbol()
for seed, ticks_apart in enumerate([1, 3, 10]):
    no_stream_of_snapshots_holds_up_the_feed_or_gives_an_old_list(ticks_apart, random.Random(seed))
nor_do_readers_that_come_back_for_a_new_snapshot_one_after_another()
