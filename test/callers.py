#!/usr/bin/env python3
"""Callers that send bad requests, say too much, or are too many."""
import resource
import subprocess

from harness import Distributor, Reader, Venue, connect


def requests_may_come_in_pieces_and_bad_ones_are_dropped():
    with Distributor() as distributor, connect(b"atta") as pieces:
        for request in [b"hello\n", b"x" * 200]:
            assert connect(request).recv(1) == b""
        pieces.sendall(b"ch ann\nchatter")
        assert pieces.recv(100) == b"snapshot 0 0\nready 0\n"
        assert distributor.row("ann")["STATE"] == "current"


def a_client_that_never_stops_talking_does_not_stop_the_feed():
    with Distributor() as distributor, connect(b"attach chatty\n") as chatty:
        venue, reader = Venue(10), distributor.attach("ann")
        chatty.setblocking(True)
        talker = subprocess.Popen(["cat", "/dev/zero"], stdout=chatty)
        for _ in range(5_000):
            distributor.send(venue.update())
            reader.catch_up(venue)
        assert talker.poll() is None
        talker.kill()
        talker.wait()


def newcomers_beyond_the_limit_on_open_files_wait_and_do_not_stop_the_feed():
    with Distributor(log=subprocess.DEVNULL) as distributor:
        venue, reader = Venue(10), distributor.attach("ann")
        resource.prlimit(distributor.process.pid, resource.RLIMIT_NOFILE, (40, 40))
        *crowd, last = [connect(b"attach crowd\n") for _ in range(60)]
        for _ in range(200):
            distributor.send(venue.update())
            reader.catch_up(venue)
        for connection in crowd:
            connection.close()
        Reader(last.makefile()).catch_up(venue)


requests_may_come_in_pieces_and_bad_ones_are_dropped()
a_client_that_never_stops_talking_does_not_stop_the_feed()
newcomers_beyond_the_limit_on_open_files_wait_and_do_not_stop_the_feed()
