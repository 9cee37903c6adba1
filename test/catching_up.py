#!/usr/bin/env python3
"""What it costs a reader that keeps up when a crowd catches up on its backlog."""
import gc
import signal
import subprocess
import time

from desk import MAX_DELAY, MILLION, Desk, stopwatch
from harness import PROGRAM, SOCKET, Distributor, children, wait_until


def check_99_in_100(delays):
    delay = sorted(delays)[-1 - len(delays) // 100]
    print(f"99 in 100 of {len(delays)} took {delay * 1000:.1f} ms, and one {max(delays) * 1000:.1f}")
    assert delay <= MAX_DELAY


def have_reached(distributor, sequence):
    return all(row["SEQUENCE"] != "-" and int(row["SEQUENCE"]) >= sequence for row in distributor.rows())


def two_hundred_commands_catch_up_on_half_a_million_updates():
    with Distributor() as distributor, children() as crowd:
        desk = Desk(distributor, MILLION)
        command = [PROGRAM, "attach", SOCKET, "--", "cat"]
        crowd += [subprocess.Popen(command, stdout=subprocess.DEVNULL) for _ in range(200)]
        wait_until(lambda: len(distributor.rows()) == 201 and have_reached(distributor, MILLION))
        for process in crowd:
            process.send_signal(signal.SIGSTOP)
        desk.sequence = last = MILLION + 500_000
        ids = desk.random.choices(desk.ids, k=500_000)
        desk.relay([f"change {at} {id} ACME buy 10 1\n" for at, id in enumerate(ids, MILLION + 1)])
        for process in crowd:
            process.send_signal(signal.SIGCONT)

        elapsed, delays = stopwatch(distributor), []
        while not have_reached(distributor, last):
            assert elapsed() <= 30
            for _ in range(20):
                delays.append(desk.delay_of(1))
                time.sleep(0.002)
        print(f"they caught up in {elapsed():.1f} s")
        check_99_in_100(delays)
        assert [row["SNAPSHOTS"] for row in distributor.rows()] == ["1"] * 201


gc.disable()  # A pause of this script's own would count against serve.
two_hundred_commands_catch_up_on_half_a_million_updates()
