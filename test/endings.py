#!/usr/bin/env python3
"""What each reader gets when the feed ends or is cut off. signals.py has more on the signals."""
import io
import itertools
import signal
import socket
import subprocess

from harness import Distributor, Venue, connect, wait_until


def short_writes_that_fit():
    sender, receiver = socket.socketpair()
    with sender, receiver:
        for count in itertools.count():
            try:
                sender.send(b"x" * 30, socket.MSG_DONTWAIT)
            except BlockingIOError:
                return count


def the_end_waits_for_a_slow_reader_but_not_for_a_silent_client():
    with Distributor() as distributor, connect(b"att"):
        venue = Venue(50_000)
        distributor.publish_from(venue, 50_000)
        reader = distributor.attach("ann")
        distributor.send("end\n")
        distributor.process.stdin.close()
        distributor.wait_for("ended")
        reader.read_to_end(venue)
        assert reader.notices == ["snapshot", "ready", "end"]
        assert distributor.process.wait(60) == 0


def newcomers_who_asked_just_before_the_end_get_the_feed():
    with Distributor() as distributor:
        with distributor.held_still():
            newcomers = [connect(b"attach ann\n") for _ in range(20)]
            distributor.send("end\n")
        for connection in newcomers:
            assert connection.makefile().read() == "snapshot 0 0\nready 0\nend\n"
        assert distributor.process.wait(60) == 0


def status_lists_a_reader_whose_socket_has_no_room_for_its_end():
    with Distributor() as distributor, connect(b"attach ann\n") as connection:
        wait_until(lambda: distributor.row("ann"))
        venue, size = Venue(10), len("snapshot 0 0\nready 0\n")
        for _ in range(short_writes_that_fit() - 1):
            update = venue.update()
            distributor.publish(update, venue.sequence)
            size += len(update)
        distributor.send("end\n")
        distributor.wait_for("ended")
        assert len(connection.recv(size + 1, socket.MSG_PEEK)) == size
        assert distributor.row("ann")
        assert connection.makefile().read()[size:] == "end\n"
        assert distributor.process.wait(60) == 0


def whichever_stops_the_feed_first_decides_whether_it_has_an_end(first, second):
    with Distributor(log=subprocess.PIPE) as distributor:
        venue, process = Venue(50_000), distributor.process
        behind = distributor.attach("behind")
        distributor.publish_from(venue, 20_000)
        joining = distributor.attach("joining")
        stops = {
            "end": lambda: distributor.send("end\n"),
            "close": process.stdin.close,
            "signal": process.terminate,
            None: lambda: None,
        }
        is_cut_off = first == "close"
        for stop in (first, second):
            stops[stop]()
            wait_until(lambda: not distributor.status()[0].startswith("live"))
            summary = distributor.status()[0]
            assert summary.startswith("cut off at" if is_cut_off else "ended at"), summary

        late = distributor.attach("late")
        for reader in (behind, joining, late):
            # After a signal there are only two seconds, so the checking comes after the reading.
            reader.lines = io.StringIO(reader.lines.read())
        for reader in (behind, joining, late):
            reader.read_to_end(venue)
            assert reader.sequence == venue.sequence
            assert reader.notices == ["snapshot", "ready"] + ([] if is_cut_off else ["end"])
        exit_code = -signal.SIGTERM if "signal" in (first, second) else int(is_cut_off)
        assert process.wait(60) == exit_code
        assert (b"cut off" in process.stderr.read()) == is_cut_off


the_end_waits_for_a_slow_reader_but_not_for_a_silent_client()
newcomers_who_asked_just_before_the_end_get_the_feed()
status_lists_a_reader_whose_socket_has_no_room_for_its_end()
for first in ("end", "close", "signal"):
    for second in (None, "close", "signal"):
        whichever_stops_the_feed_first_decides_whether_it_has_an_end(first, second)
