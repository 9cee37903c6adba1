#!/usr/bin/env python3
"""Compares the report with what a reader has really taken out of a real socket."""
from harness import Distributor, connect, wait_until

MAX_TRAIL = 32 << 10


class Meter:
    """A reader with no buffer, which notes how many bytes it had taken when each list was whole."""

    def __init__(self, distributor, name):
        self.distributor, self.name = distributor, name
        self.socket = connect(f"attach {name}\n".encode())
        self.unfinished, self.line_count, self.offset = b"", 0, 0
        self.sequence, self.offsets = "-", {"-": 0}
        wait_until(lambda: distributor.row(name))

    def read(self, max_bytes):
        received = self.socket.recv(max_bytes)
        assert received, "the feed broke off"
        *lines, self.unfinished = (self.unfinished + received).split(b"\n")
        for line in lines:
            self.line_count += 1
            self.offset += len(line) + 1
            kind, sequence, *_ = line.decode().split()
            if kind in ("ready", "add", "change", "remove"):
                self.sequence, self.offsets[sequence] = sequence, self.offset

    def read_to_line(self, line_count, max_bytes=1):
        while self.line_count < line_count:
            self.read(max_bytes)

    def figures(self):
        row = self.distributor.row(self.name)
        return [row[column] for column in ("STATE", "SEQUENCE", "LAG", "BACKLOG")]

    def expect(self, expected):
        figures = self.figures()
        assert figures == expected.split(), f"shown as {figures}, and not {expected}"

    def expect_close(self):
        shown = self.figures()[1]
        assert shown in self.offsets, f"shown at {shown}, which it hasn't read"
        trail = self.offsets[self.sequence] - self.offsets[shown]
        assert trail <= MAX_TRAIL, f"at {self.sequence}, but shown {trail} bytes back, at {shown}"


def update(number):
    return f"add {number} {number} ACME buy 10.25 100\n"


def a_paused_reader_is_shown_exactly():
    with Distributor() as distributor:
        ann = Meter(distributor, "ann")
        for number in range(1, 101):
            distributor.publish(update(number), number)
        ann.read_to_line(1)
        ann.expect("joining - - -")
        ann.read_to_line(2)
        ann.expect("behind 0 100 2884")
        ann.read_to_line(92)
        ann.expect("behind 90 10 292")
        ann.read(len(update(91)) - 1)
        ann.expect("behind 90 10 292")
        ann.read_to_line(102)
        ann.expect("current 100 0 0")


def a_steady_lag_stays_steady():
    with Distributor() as distributor:
        ann = Meter(distributor, "ann")
        ann.read_to_line(2)
        for number in range(1, 1001):
            distributor.publish(update(number), number)
            ann.read_to_line(2 + number - 10)
        ann.expect("behind 990 10 312")


def a_buffered_reader_that_falls_behind_is_shown_closely():
    with Distributor() as distributor:
        ann = Meter(distributor, "ann")
        for number in range(1, 8001):
            distributor.publish(update(number), number)
            ann.read_to_line(number * 19 // 20, max_bytes=4096)
            if number % 1000 == 0:
                ann.expect_close()


a_paused_reader_is_shown_exactly()
a_steady_lag_stays_steady()
a_buffered_reader_that_falls_behind_is_shown_closely()
