#!/usr/bin/env python3
"""What it costs the other readers when some abandon their snapshots of a large list."""
import collections
import gc
import random
import re
import select
import socket
import subprocess
import time

from harness import Distributor, connect, wait_until

MILLION = 1_000_000
MAX_DELAY = 0.020


def time_without_a_core():
    with open("/proc/thread-self/schedstat") as counts:
        return int(counts.read().split()[1]) / 1e9


class Desk:
    """A source with a list of orders, and ann, a reader who keeps up."""

    def __init__(self, distributor, order_count):
        self.distributor, self.random = distributor, random.Random(1)
        self.ids, self.sequence = range(1, order_count + 1), order_count
        self.ann = distributor.attach("ann").lines
        self.expect("snapshot 0 0\nready 0\n")
        self.relay([f"add {id} {id} ACME buy 10.25 100\n" for id in self.ids])

    def expect(self, text):
        assert self.ann.read(len(text)) == text

    def relay(self, lines):
        for start in range(0, len(lines), 10_000):
            text = "".join(lines[start : start + 10_000])
            self.distributor.send(text)
            self.expect(text)

    def change(self, id):
        self.sequence += 1
        return f"change {self.sequence} {id} ACME buy 10 {self.sequence + 1}\n"

    def stuck_reader(self, changes):
        """Attaches a reader that reads nothing, and then changes this many scattered orders."""
        connection = connect(b"attach stuck\n")
        connection.recv(1, socket.MSG_PEEK)  # This waits for its snapshot to begin.
        self.relay([self.change(id) for id in self.random.sample(self.ids, changes)])
        return connection

    def lose_an_update(self):
        self.distributor.send(f"remove {self.sequence + 2} 1\n")
        self.expect("stale gap\n")

    def refresh_to_one_order(self, sequence):
        self.ids, self.sequence = [5], sequence
        self.relay([f"snapshot {sequence} 1\norder 5 ACME buy 10 1\nready {sequence}\n"])

    def check_delay(self, action):
        """Does the action, sends one change, and checks how long serve works before ann has it.

        Other scripts run beside this one, so the time on the wall would mostly measure them.
        """
        waited = time_without_a_core()
        worked = self.distributor.cpu_time()
        action()
        self.relay([self.change(self.random.choice(self.ids))])
        delay = (self.distributor.cpu_time() - worked) - (time_without_a_core() - waited)
        assert delay <= MAX_DELAY, f"update {self.sequence} took {delay * 1000:.0f} ms"

    def check_delays_for(self, seconds, action=lambda: None):
        deadline = time.monotonic() + seconds
        while time.monotonic() < deadline:
            self.check_delay(action)


def eight_stuck_readers_close_at_once():
    with Distributor() as distributor:
        desk = Desk(distributor, MILLION)
        stuck = [desk.stuck_reader(changes=20_000) for _ in range(8)]
        desk.check_delay(lambda: [connection.close() for connection in stuck])
        desk.check_delays_for(2)


def eight_stuck_readers_read_on_after_a_gap_and_its_refresh():
    with Distributor() as distributor:
        desk = Desk(distributor, MILLION)
        received = {desk.stuck_reader(changes=20_000): [] for _ in range(8)}
        desk.lose_an_update()
        desk.refresh_to_one_order(0)

        def read_on():
            for connection in select.select(received, [], [], 0)[0]:
                received[connection].append(connection.recv(1 << 18).decode())

        desk.check_delays_for(2, read_on)
        distributor.send("end\n")
        for connection, pieces in received.items():
            unfinished, rest = ("".join(pieces) + connection.makefile().read()).split("stale gap\n")
            assert re.fullmatch(r"snapshot \d+ 1000000\n(order \d+ ACME buy \S+ \d+\n)+", unfinished)
            start = int(rest.split()[1])
            later = range(start + 1, desk.sequence + 1)
            assert rest == (
                f"snapshot {start} 1\norder 5 ACME buy 10 {start + 1}\nready {start}\n"
                + "".join(f"change {at} 5 ACME buy 10 {at + 1}\n" for at in later)
                + "end\n"
            )


WAYS_TO_ABANDON = {
    "close": socket.socket.close,
    "stop sending": lambda connection: connection.shutdown(socket.SHUT_WR),
    "stop receiving": lambda connection: connection.shutdown(socket.SHUT_RD),
    "read on": lambda connection: connection.recv(1 << 18),
}


def no_way_of_abandoning_snapshots_holds_up_the_feed(way, meanwhile):
    print(way, "after", meanwhile)
    draw = random.Random(way + meanwhile)
    with Distributor() as distributor:
        desk = Desk(distributor, draw.randint(200_000, 400_000))
        count = draw.choice([4, 12, 40])
        stuck = [desk.stuck_reader(draw.randint(1_000, 400_000 // count)) for _ in range(count)]
        if meanwhile == "a gap":
            desk.lose_an_update()
        if meanwhile != "changes":
            desk.refresh_to_one_order(desk.sequence)
        desk.check_delay(lambda: [WAYS_TO_ABANDON[way](connection) for connection in stuck])
        desk.check_delays_for(0.5)


def readers_that_hang_and_exit_all_day_do_not_make_it_grow():
    with Distributor() as distributor:
        desk, peaks = Desk(distributor, 100_000), []
        for _ in range(40):
            desk.stuck_reader(changes=100_000).close()
            peaks.append(distributor.peak_memory())
        assert peaks[-1] <= 2 * peaks[4], peaks


def nor_do_they_if_the_source_never_pauses():
    # Nearly every turn has a newcomer, and so copies most of the list.
    source = """BEGIN {
        while (++n <= 1000000) print "add", n, n, "ACME buy 10.25 100"
        for (;; n++) print "change", n, 1 + int(rand() * 999999), "ACME buy 10", n
    }"""
    with Distributor() as distributor:
        awk = subprocess.Popen(["awk", source], stdout=distributor.process.stdin)
        distributor.wait_for("1,000,000 orders")
        stuck, peaks = collections.deque(connect(b"attach stuck\n") for _ in range(5)), []
        for _ in range(80):
            with stuck.popleft() as oldest:
                oldest.recv(1, socket.MSG_PEEK)
                time.sleep(0.005)
            stuck.append(connect(b"attach stuck\n"))
            peaks.append(distributor.peak_memory())
        assert awk.poll() is None
        awk.kill()
        awk.wait()
        assert peaks[-1] <= 2 * peaks[20], peaks[::10]


def it_sleeps_once_the_lists_are_freed_and_uses_their_memory_again():
    def is_asleep():
        before = distributor.cpu_time()
        time.sleep(0.5)
        return distributor.cpu_time() == before

    with Distributor() as distributor:
        desk, peaks = Desk(distributor, 300_000), []
        for _ in range(3):
            for connection in [desk.stuck_reader(changes=2_000) for _ in range(20)]:
                connection.close()
            closed_at = distributor.cpu_time()
            wait_until(is_asleep)
            assert distributor.cpu_time() - closed_at < 3
            peaks.append(distributor.peak_memory())
        assert peaks[-1] <= 1.2 * peaks[0], peaks


gc.disable()  # A pause of this script's own would count against serve.
eight_stuck_readers_close_at_once()
eight_stuck_readers_read_on_after_a_gap_and_its_refresh()
for way in WAYS_TO_ABANDON:
    # Without a gap, a reader that reads on just finishes its snapshot.
    for meanwhile in ["a gap"] if way == "read on" else ["changes", "a gap", "a new list"]:
        no_way_of_abandoning_snapshots_holds_up_the_feed(way, meanwhile)
readers_that_hang_and_exit_all_day_do_not_make_it_grow()
nor_do_they_if_the_source_never_pauses()
it_sleeps_once_the_lists_are_freed_and_uses_their_memory_again()
