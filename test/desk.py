"""A desk with a large list, for the scripts that measure what other readers cost ann."""
import fcntl
import gc
import os
import random
import socket
import time

from harness import EMPTY_LIST, acme, connect, opening

MAX_DELAY = 0.020
IS_IDLE = "IDLE_MACHINE" in os.environ


def begin_measuring():
    """Waits until no other script is measuring, and keeps them waiting until this one exits.

    Each takes and frees hundreds of megabytes, which on a virtual machine can stall another's serve
    for tens of milliseconds, and that counts as its work.
    """
    fcntl.flock(os.open(__file__, os.O_RDONLY), fcntl.LOCK_EX)
    gc.disable()  # A pause of the script's own would count against serve.


def time_without_a_core():
    with open("/proc/thread-self/schedstat") as counts:
        return int(counts.read().split()[1]) / 1e9


def stopwatch(distributor):
    """Returns a function that says how long serve has worked since now.

    Other scripts run beside this one, so the time on the wall would mostly measure them. That's only
    used by slow/crowds.sh, which runs nothing else.
    """
    if IS_IDLE:
        start = time.monotonic()
        return lambda: time.monotonic() - start
    waited = time_without_a_core()
    worked = distributor.cpu_time()
    return lambda: (distributor.cpu_time() - worked) - (time_without_a_core() - waited)


def in_bursts(items):
    return [items[start : start + 10_000] for start in range(0, len(items), 10_000)]


class Desk:
    """A source with a list of orders, and ann, who keeps up with one symbol or with all of them."""

    def __init__(self, distributor, order_count, symbol_of=acme, anns_symbol=None):
        self.distributor, self.random, self.symbol_of = distributor, random.Random(1), symbol_of
        self.ids, self.sequence = range(1, order_count + 1), order_count
        self.anns_symbol, self.anns_sequence = anns_symbol, order_count
        adds = opening(order_count, symbol_of)
        if anns_symbol:
            hers = self.anns_snapshot(quantity=100)
            distributor.publish(adds, order_count)
            self.ann = distributor.attach("ann", [anns_symbol]).lines
            self.expect_snapshot(hers)
        else:
            self.ann = distributor.attach("ann").lines
            self.expect(EMPTY_LIST)
            for burst in map("".join, in_bursts(adds.splitlines(keepends=True))):
                distributor.send(burst)
                self.expect(burst)

    def is_anns(self, id):
        return self.anns_symbol in (None, self.symbol_of(id))

    def expect(self, text):
        assert self.ann.read(len(text)) == text

    def snapshot(self, ids, quantity):
        orders = "".join(f"order {id} {self.symbol_of(id)} buy 10.25 {quantity}\n" for id in ids)
        return f"snapshot {self.sequence} {len(ids)}\n{orders}ready {self.sequence}\n"

    def anns_snapshot(self, quantity):
        return self.snapshot(list(filter(self.is_anns, self.ids)), quantity)

    def expect_snapshot(self, text):
        received, expected = self.ann.read(len(text)).splitlines(), text.splitlines()
        assert set(received) == set(expected) and received[-1] == expected[-1]

    def change(self, at, id, terms=None):
        """The line for an update. Unless its terms are given, its quantity is its sequence number."""
        return f"change {at} {id} {self.symbol_of(id)} {terms or f'buy 10.25 {at}'}\n"

    def next_changes(self, ids, terms):
        """Returns the lines that change these orders, and those that ann gets for them."""
        sent, hers = [], []
        for id in ids:
            self.sequence += 1
            sent.append(self.change(self.sequence, id, terms))
            if self.is_anns(id):
                if self.anns_sequence < self.sequence - 1:
                    hers.append(f"skip {self.sequence - 1}\n")
                hers.append(sent[-1])
                self.anns_sequence = self.sequence
        return "".join(sent), "".join(hers)

    def relay(self, ids, action=lambda: None, terms=None):
        """Does the action, changes these orders, and returns how long it is before ann has hers."""
        bursts = [self.next_changes(burst, terms) for burst in in_bursts(ids)]
        elapsed = stopwatch(self.distributor)
        action()
        for sent, hers in bursts:
            self.distributor.send(sent)
            self.expect(hers)
        return elapsed()

    def stuck_reader(self, changes):
        """Attaches a reader that reads nothing, and then changes this many scattered orders."""
        connection = connect(b"attach stuck\n")
        connection.recv(1, socket.MSG_PEEK)  # This waits for its snapshot to begin.
        self.relay(self.random.sample(self.ids, changes))
        return connection

    def lose_an_update(self):
        self.distributor.send(f"remove {self.sequence + 2} 1\n")
        self.expect("stale gap\n")

    def refresh(self, sequence, ids):
        self.ids, self.sequence, self.anns_sequence = ids, sequence, sequence
        self.distributor.send(self.snapshot(ids, quantity=sequence))
        self.expect_snapshot(self.anns_snapshot(quantity=sequence))

    def delay_of(self, change_count, action=lambda: None):
        return self.relay([self.random.choice(self.ids) for _ in range(change_count)], action)

    def check_delay(self, action):
        delay = self.delay_of(1, action)
        assert delay <= MAX_DELAY, f"update {self.sequence} took {delay * 1000:.0f} ms"

    def check_delay_after_all(self, action, connections):
        def at_the_same_moment():
            with self.distributor.held_still():
                for connection in connections:
                    action(connection)

        self.check_delay(at_the_same_moment)

    def check_delays_for(self, seconds, action=lambda: None):
        deadline = time.monotonic() + seconds
        while time.monotonic() < deadline:
            self.check_delay(action)
