#!/usr/bin/env python3
"""Slow and stuck readers of the built program, on real sockets that really fill up."""
import contextlib
import fcntl
import io
import itertools
import os
import pty
import resource
import signal
import socket
import subprocess
import time
from concurrent.futures import ThreadPoolExecutor

from harness import PROGRAM, SOCKET, Distributor, Reader, Venue, connect, wait_until


def publish(distributor, venue, count):
    distributor.publish(venue.updates(count), venue.sequence)


def short_writes_that_fit():
    sender, receiver = socket.socketpair()
    with sender, receiver:
        for count in itertools.count():
            try:
                sender.send(b"x" * 30, socket.MSG_DONTWAIT)
            except BlockingIOError:
                return count


def lag_counts_what_is_unread_in_the_socket():
    with Distributor() as distributor:
        venue, reader = Venue(10), distributor.attach("ann")
        assert distributor.row("ann")["STATE"] == "joining"
        reader.catch_up(venue)
        updates = venue.updates(3)
        distributor.send(updates)
        distributor.wait_for("sequence 3:")
        row = distributor.row("ann")
        assert (row["STATE"], row["LAG"], row["BACKLOG"]) == ("behind", "3", str(len(updates))), row
        reader.catch_up(venue)
        assert distributor.row("ann")["LAG"] == "0"


def a_stuck_reader_gets_whichever_is_smaller():
    with Distributor("--far", "0") as distributor:
        venue = Venue(60_000)
        publish(distributor, venue, 100_000)
        keen, stuck = distributor.attach("keen"), distributor.attach("stuck")
        stuck.catch_up(venue)

        # The snapshot is about as large as 40,000 updates, and a socket holds about 6,000.
        for missed, snapshots in [(20_000, 1), (80_000, 2)]:
            for _ in range(missed // 10_000):
                publish(distributor, venue, 10_000)
                keen.catch_up(venue)
            assert distributor.row("stuck")["LAG"] == str(missed)
            assert (distributor.row("stuck")["BACKLOG"] == "-") == (snapshots == 2)
            stuck.catch_up(venue)
            assert stuck.notices == ["snapshot", "ready"] * snapshots
            assert distributor.row("stuck")["SNAPSHOTS"] == str(snapshots)
        assert keen.notices == ["snapshot", "ready"]


def a_current_reader_gets_all_of_the_largest_read():
    with Distributor("--far", "0") as distributor:
        venue, reader = Venue(10), distributor.attach("ann")
        reader.catch_up(venue)
        with distributor.held_still():
            distributor.send(venue.updates(2_000))  # These all but fill the pipe.
        reader.catch_up(venue)
        assert reader.notices == ["snapshot", "ready"]


def a_reader_slower_than_the_feed_still_gets_whole_lists():
    with Distributor("--far", "0") as distributor:
        venue = Venue(25_000)
        publish(distributor, venue, 50_000)
        slow = distributor.attach("slow")
        for _ in range(8):
            publish(distributor, venue, 25_000)
            for _ in range(6_000):
                slow.read_line(venue)
        assert slow.notices[:4] == ["snapshot", "ready"] * 2


def a_gap_interrupts_a_snapshot_between_messages():
    with Distributor() as distributor:
        venue = Venue(50_000)
        publish(distributor, venue, 50_000)
        reader = distributor.attach("ann")
        venue.update()  # This one is lost.
        distributor.send(venue.updates(5) + venue.refresh())
        publish(distributor, venue, 100)
        assert distributor.row("ann")["STATE"] == "stale"
        reader.catch_up(venue)
        assert reader.notices == ["snapshot", "stale", "snapshot", "ready"]
        assert distributor.row("ann")["STATE"] == "current"


def the_end_waits_for_a_slow_reader_but_not_for_a_silent_client():
    with Distributor() as distributor, connect(b"att"):
        venue = Venue(50_000)
        publish(distributor, venue, 50_000)
        reader = distributor.attach("ann")
        distributor.send("end\n")
        distributor.process.stdin.close()
        distributor.wait_for("ended")
        reader.read_to_end(venue)
        assert reader.notices == ["snapshot", "ready", "end"]
        assert distributor.process.wait(60) == 0


def newcomers_who_asked_just_before_the_end_get_the_feed():
    with Distributor() as distributor:
        with distributor.held_still():
            newcomers = [connect(b"attach ann\n") for _ in range(20)]
            distributor.send("end\n")
        for connection in newcomers:
            assert connection.makefile().read() == "snapshot 0 0\nready 0\nend\n"
        assert distributor.process.wait(60) == 0


def status_lists_a_reader_whose_socket_has_no_room_for_its_end():
    with Distributor() as distributor, connect(b"attach ann\n") as connection:
        wait_until(lambda: distributor.row("ann"))
        venue, size = Venue(10), len("snapshot 0 0\nready 0\n")
        for _ in range(short_writes_that_fit() - 1):
            update = venue.update()
            distributor.publish(update, venue.sequence)
            size += len(update)
        distributor.send("end\n")
        distributor.wait_for("ended")
        assert len(connection.recv(size + 1, socket.MSG_PEEK)) == size
        assert distributor.row("ann")
        assert connection.makefile().read()[size:] == "end\n"
        assert distributor.process.wait(60) == 0


def whichever_stops_the_feed_first_decides_whether_it_has_an_end(first, second):
    with Distributor(log=subprocess.PIPE) as distributor:
        venue, process = Venue(50_000), distributor.process
        behind = distributor.attach("behind")
        publish(distributor, venue, 20_000)
        joining = distributor.attach("joining")
        stops = {
            "end": lambda: distributor.send("end\n"),
            "close": process.stdin.close,
            "signal": process.terminate,
            None: lambda: None,
        }
        is_cut_off = first == "close"
        for stop in (first, second):
            stops[stop]()
            wait_until(lambda: not distributor.status()[0].startswith("live"))
            summary = distributor.status()[0]
            assert summary.startswith("cut off at" if is_cut_off else "ended at"), summary

        late = distributor.attach("late")
        for reader in (behind, joining, late):
            # After a signal there are only two seconds, so the checking comes after the reading.
            reader.lines = io.StringIO(reader.lines.read())
        for reader in (behind, joining, late):
            reader.read_to_end(venue)
            assert reader.sequence == venue.sequence
            assert reader.notices == ["snapshot", "ready"] + ([] if is_cut_off else ["end"])
        exit_code = -signal.SIGTERM if "signal" in (first, second) else int(is_cut_off)
        assert process.wait(60) == exit_code
        assert (b"cut off" in process.stderr.read()) == is_cut_off


def signal_after_the_source_dies_unnoticed(distributor, last_lines):
    with distributor.held_still():
        fcntl.fcntl(distributor.process.stdin, fcntl.F_SETPIPE_SZ, 1 << 20)
        distributor.send(last_lines)
        distributor.process.stdin.close()
        distributor.process.terminate()


def a_signal_sends_no_end_if_the_source_died_unnoticed(unread_updates):
    with Distributor() as distributor:
        venue, reader = Venue(10), distributor.attach("ann")
        signal_after_the_source_dies_unnoticed(distributor, venue.updates(unread_updates))
        reader.lines = io.StringIO(reader.lines.read())
        reader.read_to_end(venue)
        assert reader.notices == ["snapshot", "ready"], reader.notices
        assert reader.sequence == venue.sequence
        assert distributor.process.wait(60) == -signal.SIGTERM


def a_busy_machine_does_not_hide_a_dead_source(tries):
    last_lines = Venue(10).updates(30_000)
    for _ in range(tries):
        with Distributor(log=subprocess.DEVNULL) as distributor, ThreadPoolExecutor() as threads:
            received = threads.submit(distributor.attach("ann").lines.read)
            signal_after_the_source_dies_unnoticed(distributor, last_lines)
            while not received.done():
                distributor.process.send_signal(signal.SIGSTOP)
                time.sleep(0.002)
                distributor.process.send_signal(signal.SIGCONT)
                time.sleep(0.00002)
            assert not received.result().endswith("\nend\n")


def a_signal_ends_a_background_job_whose_input_is_the_terminal():
    script = """
        "$0" serve "$1" &
        for _ in $(seq 1000); do "$0" status "$1" && break; sleep 0.02; done
        kill $!
        wait $!
        echo $? > code
        grep -qx 143 code || kill -KILL $!
    """
    shell, terminal = pty.fork()
    if shell == 0:
        os.execvp("sh", ["sh", "-mc", script, PROGRAM, SOCKET])
    with contextlib.suppress(OSError):  # That is how a terminal says that they have all gone.
        while os.read(terminal, 4096):
            pass
    os.waitpid(shell, 0)
    assert int(open("code").read()) == 128 + signal.SIGTERM


def a_signal_leaves_a_stuck_reader_whole_messages(number):
    with Distributor() as distributor:
        venue = Venue(50_000)
        publish(distributor, venue, 50_000)
        keen, stuck = distributor.attach("keen"), distributor.attach("stuck")
        keen.catch_up(venue)
        distributor.process.send_signal(number)
        assert distributor.process.wait(60) == -number
        keen.read_to_end(venue)
        stuck.read_to_end(venue)
        assert ("end" in keen.notices) == (number == signal.SIGTERM)
        assert stuck.notices == ["snapshot"]


def a_stuck_reader_does_not_delay_the_close_of_another_after_a_signal():
    with Distributor() as distributor:
        venue = Venue(50_000)
        publish(distributor, venue, 50_000)
        keen, stuck = distributor.attach("keen"), distributor.attach("stuck")
        keen.catch_up(venue)
        distributor.process.terminate()
        keen.read_to_end(venue)

        # If that had taken the whole two seconds, there would be no time left for this one.
        assert stuck.lines.read().endswith("\nend\n")


def requests_may_come_in_pieces_and_bad_ones_are_dropped():
    with Distributor() as distributor, connect(b"atta") as pieces:
        for request in [b"hello\n", b"x" * 200]:
            assert connect(request).recv(1) == b""
        pieces.sendall(b"ch ann\nchatter")
        assert pieces.recv(100) == b"snapshot 0 0\nready 0\n"
        assert distributor.row("ann")["STATE"] == "current"


def a_client_that_never_stops_talking_does_not_stop_the_feed():
    with Distributor() as distributor, connect(b"attach chatty\n") as chatty:
        venue, reader = Venue(10), distributor.attach("ann")
        chatty.setblocking(True)
        talker = subprocess.Popen(["cat", "/dev/zero"], stdout=chatty)
        for _ in range(5_000):
            distributor.send(venue.update())
            reader.catch_up(venue)
        assert talker.poll() is None
        talker.kill()
        talker.wait()


def newcomers_beyond_the_limit_on_open_files_wait_and_do_not_stop_the_feed():
    with Distributor(log=subprocess.DEVNULL) as distributor:
        venue, reader = Venue(10), distributor.attach("ann")
        resource.prlimit(distributor.process.pid, resource.RLIMIT_NOFILE, (40, 40))
        *crowd, last = [connect(b"attach crowd\n") for _ in range(60)]
        for _ in range(200):
            distributor.send(venue.update())
            reader.catch_up(venue)
        for connection in crowd:
            connection.close()
        Reader(last.makefile()).catch_up(venue)


def a_log_that_nobody_reads_does_not_stop_the_feed():
    with Distributor(log=subprocess.PIPE) as distributor:
        venue, reader = Venue(10), distributor.attach("ann")
        for _ in range(5_000):
            venue.update()  # Losing this one costs two lines in the log.
            distributor.send(venue.refresh())
            reader.catch_up(venue)


lag_counts_what_is_unread_in_the_socket()
a_stuck_reader_gets_whichever_is_smaller()
a_current_reader_gets_all_of_the_largest_read()
a_reader_slower_than_the_feed_still_gets_whole_lists()
a_gap_interrupts_a_snapshot_between_messages()
the_end_waits_for_a_slow_reader_but_not_for_a_silent_client()
newcomers_who_asked_just_before_the_end_get_the_feed()
status_lists_a_reader_whose_socket_has_no_room_for_its_end()
for first in ("end", "close", "signal"):
    for second in (None, "close", "signal"):
        whichever_stops_the_feed_first_decides_whether_it_has_an_end(first, second)
for unread_updates in (0, 1, 20_000, 32_000):  # The last all but fills the largest pipe.
    a_signal_sends_no_end_if_the_source_died_unnoticed(unread_updates)
a_busy_machine_does_not_hide_a_dead_source(tries=20)
a_signal_ends_a_background_job_whose_input_is_the_terminal()
a_signal_leaves_a_stuck_reader_whole_messages(signal.SIGTERM)
a_signal_leaves_a_stuck_reader_whole_messages(signal.SIGINT)
a_signal_leaves_a_stuck_reader_whole_messages(signal.SIGKILL)
a_stuck_reader_does_not_delay_the_close_of_another_after_a_signal()
requests_may_come_in_pieces_and_bad_ones_are_dropped()
a_client_that_never_stops_talking_does_not_stop_the_feed()
newcomers_beyond_the_limit_on_open_files_wait_and_do_not_stop_the_feed()
a_log_that_nobody_reads_does_not_stop_the_feed()
