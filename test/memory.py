#!/usr/bin/env python3
"""What becomes of the old lists of readers that hang and exit."""
import collections
import socket
import subprocess
import time

from desk import Desk, begin_measuring
from harness import Distributor, connect, wait_until


def readers_that_hang_and_exit_all_day_do_not_make_it_grow():
    with Distributor() as distributor:
        desk, peaks = Desk(distributor, 100_000), []
        for _ in range(40):
            desk.stuck_reader(changes=100_000).close()
            peaks.append(distributor.peak_memory())
        assert peaks[-1] <= 2 * peaks[4], peaks


def nor_do_they_if_the_source_never_pauses():
    # Nearly every turn has a newcomer, and so copies most of the list.
    source = """BEGIN {
        while (++n <= 1000000) print "add", n, n, "ACME buy 10.25 100"
        for (;; n++) print "change", n, 1 + int(rand() * 999999), "ACME buy 10", n
    }"""
    with Distributor() as distributor:
        awk = subprocess.Popen(["awk", source], stdout=distributor.process.stdin)
        distributor.wait_for("1,000,000 orders")
        stuck, peaks = collections.deque(connect(b"attach stuck\n") for _ in range(5)), []
        for _ in range(80):
            with stuck.popleft() as oldest:
                oldest.recv(1, socket.MSG_PEEK)
                time.sleep(0.005)
            stuck.append(connect(b"attach stuck\n"))
            peaks.append(distributor.peak_memory())
        assert awk.poll() is None
        awk.kill()
        awk.wait()
        assert peaks[-1] <= 2 * peaks[20], peaks[::10]


def it_sleeps_once_the_lists_are_freed_and_uses_their_memory_again():
    def is_asleep():
        before = distributor.cpu_time()
        time.sleep(0.5)
        return distributor.cpu_time() == before

    with Distributor() as distributor:
        desk, peaks = Desk(distributor, 300_000), []
        for _ in range(3):
            for connection in [desk.stuck_reader(changes=2_000) for _ in range(20)]:
                connection.close()
            closed_at = distributor.cpu_time()
            wait_until(is_asleep)
            assert distributor.cpu_time() - closed_at < 3
            peaks.append(distributor.peak_memory())
        assert peaks[-1] <= 1.2 * peaks[0], peaks


begin_measuring()
readers_that_hang_and_exit_all_day_do_not_make_it_grow()
nor_do_they_if_the_source_never_pauses()
it_sleeps_once_the_lists_are_freed_and_uses_their_memory_again()
