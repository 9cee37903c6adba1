#!/usr/bin/env python3
"""What it costs a reader that keeps up when a crowd catches up on its backlog."""
import contextlib
import random
import signal
import subprocess
import time

from desk import IS_IDLE, MAX_DELAY, Desk, begin_measuring, stopwatch
from harness import MILLION, PROGRAM, SOCKET, Distributor, attach_request, children, connect, wait_until


def check_99_in_100(delays):
    delay = sorted(delays)[-1 - len(delays) // 100]
    print(f"99 in 100 of {len(delays)} took {delay * 1000:.1f} ms, and one {max(delays) * 1000:.1f}")
    assert delay <= MAX_DELAY


def have_reached(distributor, sequence):
    return all(row["SEQUENCE"] != "-" and int(row["SEQUENCE"]) >= sequence for row in distributor.rows())


def two_hundred_commands_catch_up(order_count):
    with Distributor() as distributor, children() as crowd:
        desk = Desk(distributor, order_count)
        command = [PROGRAM, "attach", SOCKET, "--", "cat"]
        crowd += [subprocess.Popen(command, stdout=subprocess.DEVNULL) for _ in range(200)]
        wait_until(lambda: len(distributor.rows()) == 201 and have_reached(distributor, order_count))
        for process in crowd:
            process.send_signal(signal.SIGSTOP)
        desk.relay(desk.random.choices(desk.ids, k=order_count // 2), terms="buy 10 1")
        last = desk.sequence
        for process in crowd:
            process.send_signal(signal.SIGCONT)

        elapsed, delays = stopwatch(distributor), []
        while not have_reached(distributor, last):
            assert elapsed() <= 30
            for _ in range(20):
                delays.append(desk.delay_of(1))
                time.sleep(0.002)
        print(f"they caught up in {elapsed():.1f} s")
        check_99_in_100(delays)
        assert [row["SNAPSHOTS"] for row in distributor.rows()] == ["1"] * 201


class Crowd:
    """Readers that empty their sockets whenever they're asked to, and otherwise are paused."""

    def __init__(self, distributor, choices):
        self.distributor = distributor
        self.taken = {connect(attach_request("crowd", symbols)): 0 for symbols in choices}
        for connection in self.taken:
            connection.recv(1)
            connection.setblocking(False)

    def read(self):
        with self.distributor.held_still():
            for connection in self.taken:
                with contextlib.suppress(BlockingIOError):
                    self.taken[connection] += len(connection.recv(1 << 18))

    def read_to(self, sequence):
        wait_until(lambda: self.read() or have_reached(self.distributor, sequence))


def no_way_of_falling_behind_holds_up_the_feed(symbols_of, is_in_snapshot, draw):
    with Distributor("--far", "100000000") as distributor:
        desk = Desk(distributor, draw.randint(10_000, 20_000) if is_in_snapshot else 1000)
        crowd = Crowd(distributor, map(symbols_of, range(draw.randint(150, 300))))
        if not is_in_snapshot:
            crowd.read_to(desk.sequence)
        desk.delay_of(draw.randint(10_000, 30_000))
        time.sleep(draw.choice([0, 0.5]))

        last, delays = desk.sequence, []
        while not have_reached(distributor, last):
            crowd.read()
            delays += [desk.delay_of(1) for _ in range(20)]
        check_99_in_100(delays)


def each_gets_its_share_and_a_reader_that_keeps_up_does_not_wait_for_one():
    with Distributor("--far", "100000000") as distributor:
        desk, crowd = Desk(distributor, 1000), Crowd(distributor, [[]] * 900)
        crowd.read_to(desk.sequence)
        desk.delay_of(100_000)
        time.sleep(0.5)

        # Each burst is more than ann's socket holds, and she only reads once it has all been sent.
        for _ in range(3):
            crowd.read()
            assert desk.delay_of(10_000) <= 0.1

        before = dict(crowd.taken)
        while min(crowd.taken[reader] - before[reader] for reader in before) == 0:
            assert max(crowd.taken[reader] - before[reader] for reader in before) < 1 << 19
            desk.delay_of(10_000)
            crowd.read()


begin_measuring()
two_hundred_commands_catch_up(MILLION if IS_IDLE else MILLION // 10)
draw = random.Random(1)
for symbols_of in (lambda _: [], lambda _: ["ACME"], lambda number: ["ACME", f"S{number % 10}"]):
    for is_in_snapshot in (False, True):
        no_way_of_falling_behind_holds_up_the_feed(symbols_of, is_in_snapshot, draw)
each_gets_its_share_and_a_reader_that_keeps_up_does_not_wait_for_one()
