#!/usr/bin/env python3
"""Compares the report with what a reader has really taken out of a real socket."""
import random
from concurrent.futures import ThreadPoolExecutor
from subprocess import DEVNULL

from harness import Distributor, Venue, connect, wait_until

MAX_TRAIL = 32 << 10


class Meter:
    """A reader with no buffer, which notes how many bytes it had taken when each list was whole."""

    def __init__(self, distributor, name):
        self.distributor, self.name = distributor, name
        self.socket = connect(f"attach {name}\n".encode())
        self.unfinished, self.line_count, self.offset = b"", 0, 0
        self.sequence, self.offsets = "-", {"-": 0}
        wait_until(lambda: distributor.row(name))

    def read(self, max_bytes):
        received = self.socket.recv(max_bytes)
        assert received, "the feed broke off"
        *lines, self.unfinished = (self.unfinished + received).split(b"\n")
        for line in lines:
            self.line_count += 1
            self.offset += len(line) + 1
            kind, sequence, *_ = line.decode().split()
            if kind in ("ready", "add", "change", "remove"):
                self.sequence, self.offsets[sequence] = sequence, self.offset

    def read_to_line(self, line_count, max_bytes=1):
        while self.line_count < line_count:
            self.read(max_bytes)

    def read_to_sequence(self, sequence, max_bytes):
        while str(sequence) not in self.offsets:
            self.read(max_bytes)

    def expect(self, expected):
        """For a reader that has only had its first snapshot."""
        figures = self.distributor.figures(self.name)
        assert figures == f"{expected} 1", f"shown as {figures}, and not {expected} 1"

    def expect_exact(self, updates):
        """For a reader that joined before these updates, which are all that there have been."""
        if self.sequence == "-":
            return self.expect("joining - - -")
        unread = updates[int(self.sequence):]
        state = "behind" if unread else "current"
        self.expect(f"{state} {self.sequence} {len(unread)} {sum(map(len, unread))}")

    def expect_close(self):
        shown = self.distributor.row(self.name)["SEQUENCE"]
        assert shown in self.offsets, f"shown at {shown}, which it hasn't read"
        trail = self.offsets[self.sequence] - self.offsets[shown]
        assert trail <= MAX_TRAIL, f"at {self.sequence}, but shown {trail} bytes back, at {shown}"


def update(number):
    return f"add {number} {number} ACME buy 10.25 100\n"


def lag_counts_what_is_unread_in_the_socket():
    with Distributor() as distributor:
        venue, reader = Venue(10), distributor.attach("ann")
        assert distributor.row("ann")["STATE"] == "joining"
        reader.catch_up(venue)
        updates = venue.updates(3)
        distributor.send(updates)
        distributor.wait_for("sequence 3:")
        row = distributor.row("ann")
        assert (row["STATE"], row["LAG"], row["BACKLOG"]) == ("behind", "3", str(len(updates))), row
        reader.catch_up(venue)
        assert distributor.row("ann")["LAG"] == "0"


def a_paused_reader_is_shown_exactly():
    with Distributor() as distributor:
        ann = Meter(distributor, "ann")
        for number in range(1, 101):
            distributor.publish(update(number), number)
        ann.read_to_line(1)
        ann.expect("joining - - -")
        ann.read_to_line(2)
        ann.expect("behind 0 100 2884")
        ann.read_to_line(92)
        ann.expect("behind 90 10 292")
        ann.read(len(update(91)) - 1)
        ann.expect("behind 90 10 292")
        ann.read_to_line(102)
        ann.expect("current 100 0 0")


def a_steady_lag_stays_steady():
    with Distributor() as distributor:
        ann = Meter(distributor, "ann")
        ann.read_to_line(2)
        for number in range(1, 1001):
            distributor.publish(update(number), number)
            ann.read_to_line(2 + number - 10)
        ann.expect("behind 990 10 312")


def a_buffered_reader_that_falls_behind_is_shown_closely():
    with Distributor() as distributor:
        ann = Meter(distributor, "ann")
        for number in range(1, 8001):
            distributor.publish(update(number), number)
            ann.read_to_line(number * 19 // 20, max_bytes=4096)
            if number % 1000 == 0:
                ann.expect_close()


def a_line_of_every_length_is_counted_exactly():
    with Distributor() as distributor:
        ann = Meter(distributor, "ann")
        for number, size in enumerate(range(30, 4097), start=1):
            distributor.publish(f"add {number} {number} A buy 1 ".ljust(size - 1, "9") + "\n", number)
            while ann.line_count < number + 1:
                ann.read(size - 1)
            ann.expect(f"behind {number - 1} 1 {size}")


def the_figures_are_from_when_status_was_asked_for():
    with Distributor() as distributor, connect(b"status") as asking:
        ann = Meter(distributor, "ann")
        ann.read_to_line(2)
        asking.sendall(b"\n")
        assert " current " in asking.makefile().read()


def varied_venue(draw):
    """Its lines run from the shortest to nearly the longest that the feed allows."""
    return Venue(500, ["A" * draw.randint(1, draw.choice([4, 300, 4000])) for _ in range(1000)])


def single_updates_are_counted_exactly_however_they_are_read(draw):
    with Distributor() as distributor, ThreadPoolExecutor() as threads:
        venue, updates = varied_venue(draw), []
        readers = [Meter(distributor, name) for name in ("ann", "bo", "cy")]
        for _ in range(40):
            # They read while these are written. None is ever more than 40 lines behind, which fit
            # in a socket, so no update has to wait and go together with the next.
            last = venue.sequence + draw.randint(1, 20)
            stops = [max(last - draw.randint(0, 20), 0) for _ in readers]
            sizes = [draw.choice([13, 200, 4096]) for _ in readers]
            reads = threads.map(Meter.read_to_sequence, readers, stops, sizes)
            while venue.sequence < last:
                updates.append(venue.update())
                distributor.publish(updates[-1], venue.sequence)
            for reader, _ in zip(readers, reads):
                reader.expect_exact(updates)


def the_report_is_never_ahead_or_far_behind(draw):
    with Distributor("--far", draw.choice(["0", "1000000"]), log=DEVNULL) as distributor:
        venue = varied_venue(draw) if draw.random() < 0.5 else Venue(5000)
        distributor.publish_from(venue, draw.choice([0, 3000]))
        readers = [Meter(distributor, name) for name in ("ann", "bo")]
        for _ in range(300):
            match draw.choices(["trickle", "burst", "gap", "read"], [3, 2, 1, 20]):
                case ["trickle"]:
                    for _ in range(draw.choice([1, 10, 300])):
                        distributor.publish(venue.update(), venue.sequence)
                case ["burst"]:
                    distributor.publish_from(venue, draw.choice([5, 100, 2000]))
                case ["gap"]:
                    venue.update()  # This one is lost.
                    distributor.publish(venue.refresh() + venue.updates(100), venue.sequence)
                case ["read"]:
                    reader, max_bytes = draw.choice(readers), draw.choice([40, 1000, 4096, 30_000])
                    for _ in range(20):
                        if reader.sequence != str(venue.sequence):
                            reader.read(max_bytes)
                            reader.expect_close()
            for reader in readers:
                reader.expect_close()


lag_counts_what_is_unread_in_the_socket()
a_paused_reader_is_shown_exactly()
a_steady_lag_stays_steady()
a_buffered_reader_that_falls_behind_is_shown_closely()
a_line_of_every_length_is_counted_exactly()
the_figures_are_from_when_status_was_asked_for()
for seed in range(6):
    single_updates_are_counted_exactly_however_they_are_read(random.Random(seed))
    the_report_is_never_ahead_or_far_behind(random.Random(seed))
