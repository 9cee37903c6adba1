"""A desk with a large list, for the scripts that measure what stuck readers cost."""
import fcntl
import os
import random
import socket
import time

from harness import connect

MILLION = 1_000_000
MAX_DELAY = 0.020
IS_IDLE = "IDLE_MACHINE" in os.environ


# The scripts that use this run one at a time. Each takes and frees hundreds of megabytes, which on a
# virtual machine can stall another's serve for tens of milliseconds, and that counts as its work.
TURN = open(__file__)
fcntl.flock(TURN, fcntl.LOCK_EX)


def time_without_a_core():
    with open("/proc/thread-self/schedstat") as counts:
        return int(counts.read().split()[1]) / 1e9


def stopwatch(distributor):
    """Returns a function that says how long serve has worked since now.

    Other scripts run beside this one, so the time on the wall would mostly measure them. That's only
    used by slow/crowds.sh, which runs nothing else.
    """
    if IS_IDLE:
        start = time.monotonic()
        return lambda: time.monotonic() - start
    waited = time_without_a_core()
    worked = distributor.cpu_time()
    return lambda: (distributor.cpu_time() - worked) - (time_without_a_core() - waited)


class Desk:
    """A source with a list of orders, and ann, a reader who keeps up."""

    def __init__(self, distributor, order_count, symbol_of=lambda id: "ACME"):
        self.distributor, self.random, self.symbol_of = distributor, random.Random(1), symbol_of
        self.ids, self.sequence = range(1, order_count + 1), order_count
        self.ann = distributor.attach("ann").lines
        self.expect("snapshot 0 0\nready 0\n")
        self.relay([f"add {id} {id} {self.symbol_of(id)} buy 10.25 100\n" for id in self.ids])

    def expect(self, text):
        assert self.ann.read(len(text)) == text

    def relay(self, lines):
        for start in range(0, len(lines), 10_000):
            text = "".join(lines[start : start + 10_000])
            self.distributor.send(text)
            self.expect(text)

    def change(self, id):
        self.sequence += 1
        return f"change {self.sequence} {id} {self.symbol_of(id)} buy 10 {self.sequence + 1}\n"

    def stuck_reader(self, changes):
        """Attaches a reader that reads nothing, and then changes this many scattered orders."""
        connection = connect(b"attach stuck\n")
        connection.recv(1, socket.MSG_PEEK)  # This waits for its snapshot to begin.
        self.relay([self.change(id) for id in self.random.sample(self.ids, changes)])
        return connection

    def lose_an_update(self):
        self.distributor.send(f"remove {self.sequence + 2} 1\n")
        self.expect("stale gap\n")

    def refresh(self, sequence, ids):
        self.ids, self.sequence = ids, sequence
        orders = "".join(f"order {id} {self.symbol_of(id)} buy 10 1\n" for id in ids)
        text = f"snapshot {sequence} {len(ids)}\n{orders}ready {sequence}\n"
        self.distributor.send(text)
        assert set(self.ann.read(len(text)).splitlines()) == set(text.splitlines())

    def delay_of(self, change_count, action=lambda: None):
        """Does the action, sends the changes, and returns how long it is before ann has them."""
        lines = [self.change(self.random.choice(self.ids)) for _ in range(change_count)]
        elapsed = stopwatch(self.distributor)
        action()
        self.relay(lines)
        return elapsed()

    def check_delay(self, action):
        delay = self.delay_of(1, action)
        assert delay <= MAX_DELAY, f"update {self.sequence} took {delay * 1000:.0f} ms"

    def check_delay_after_all(self, action, connections):
        def at_the_same_moment():
            with self.distributor.held_still():
                for connection in connections:
                    action(connection)

        self.check_delay(at_the_same_moment)

    def check_delays_for(self, seconds, action=lambda: None):
        deadline = time.monotonic() + seconds
        while time.monotonic() < deadline:
            self.check_delay(action)
