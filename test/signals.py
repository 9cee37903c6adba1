#!/usr/bin/env python3
"""Which signals end the feed properly, which cut it off, and what readers get after one."""
import contextlib
import fcntl
import io
import os
import pty
import signal
import subprocess
import time
from concurrent.futures import ThreadPoolExecutor
from signal import SIGHUP, SIGINT, SIGTERM

from harness import EMPTY_LIST, PROGRAM, SOCKET, Distributor, Venue, opening


def attach_to_empty_list():
    command = [PROGRAM, "attach", SOCKET]
    reader = subprocess.Popen(command, stdout=subprocess.PIPE, stderr=subprocess.DEVNULL, text=True)
    assert reader.stdout.read(len(EMPTY_LIST)) == EMPTY_LIST
    return reader


def the_waiting_input_comes_first(number, source_ends):
    with Distributor(log=subprocess.PIPE) as distributor:
        ann, process = attach_to_empty_list(), distributor.process
        with distributor.held_still():
            distributor.send(opening(2) + "end\n" * source_ends)
            process.send_signal(number)
        has_end = source_ends or number == SIGTERM
        assert ann.stdout.read() == opening(2) + "end\n" * has_end
        assert ann.wait(60) == (0 if has_end else 1)
        assert process.wait(60) == -number
        log = process.stderr.read().decode()
        cut_off = f"cut off after 2: interrupted by {number.name}\nnoon: the feed was cut off\n"
        assert log == ("" if has_end else cut_off), log


def a_signal_to_the_whole_pipeline_cuts_the_feed_off(number):
    pipes = {"stdin": subprocess.PIPE, "stdout": subprocess.PIPE, "bufsize": 0}
    with (
        subprocess.Popen(["cat"], process_group=0, **pipes) as cat,
        Distributor(log=subprocess.PIPE, source=cat.stdout, process_group=cat.pid) as distributor,
    ):
        ann = attach_to_empty_list()
        cat.stdin.write(opening(2).encode())
        assert ann.stdout.read(len(opening(2))) == opening(2)
        os.killpg(cat.pid, number)
        assert ann.stdout.read() == "" and ann.wait(60) == 1
        assert distributor.process.wait(60) == -number
        assert distributor.process.stderr.read().endswith(b"\nnoon: the feed was cut off\n")


def the_first_signal_decides(first, second):
    with Distributor() as distributor:
        distributor.publish(opening(100_000), 100_000)
        bob = distributor.attach("bob")
        distributor.process.send_signal(first)
        time.sleep(0.25)  # Stet takes a SIGINT within 0.2 s for an echo of the first signal.
        phase, ending = ("ended", ["end"]) if first == SIGTERM else ("cut off", [])
        assert distributor.status()[0].startswith(f"{phase} at sequence 100000:")
        distributor.process.send_signal(second)
        assert bob.lines.read().splitlines()[100_001:] == ["ready 100000", *ending]
        assert distributor.process.wait(60) == -first


def a_signal_that_was_ignored_at_startup_stays_ignored(number):
    with Distributor(preexec_fn=lambda: signal.signal(number, signal.SIG_IGN)) as distributor:
        ann = attach_to_empty_list()
        distributor.process.send_signal(number)
        time.sleep(0.1)
        distributor.publish(opening(2), 2)
        distributor.process.terminate()
        assert ann.stdout.read() == opening(2) + "end\n"
        assert distributor.process.wait(60) == -SIGTERM


def signal_after_the_source_dies_unnoticed(distributor, last_lines):
    with distributor.held_still():
        fcntl.fcntl(distributor.process.stdin, fcntl.F_SETPIPE_SZ, 1 << 20)
        distributor.send(last_lines)
        distributor.process.stdin.close()
        distributor.process.terminate()


def a_signal_sends_no_end_if_the_source_died_unnoticed(unread_updates):
    with Distributor() as distributor:
        venue, reader = Venue(10), distributor.attach("ann")
        signal_after_the_source_dies_unnoticed(distributor, venue.updates(unread_updates))
        reader.lines = io.StringIO(reader.lines.read())
        reader.read_to_end(venue)
        assert reader.notices == ["snapshot", "ready"], reader.notices
        assert reader.sequence == venue.sequence
        assert distributor.process.wait(60) == -SIGTERM


def a_busy_machine_does_not_hide_a_dead_source(tries):
    last_lines = Venue(10).updates(30_000)
    for _ in range(tries):
        with Distributor(log=subprocess.DEVNULL) as distributor, ThreadPoolExecutor() as threads:
            received = threads.submit(distributor.attach("ann").lines.read)
            signal_after_the_source_dies_unnoticed(distributor, last_lines)
            while not received.done():
                distributor.process.send_signal(signal.SIGSTOP)
                time.sleep(0.002)
                distributor.process.send_signal(signal.SIGCONT)
                time.sleep(0.00002)
            assert not received.result().endswith("\nend\n")


def a_signal_ends_a_background_job_whose_input_is_the_terminal():
    script = """
        "$0" serve "$1" &
        for _ in $(seq 1000); do "$0" status "$1" && break; sleep 0.02; done
        kill $!
        wait $!
        echo $? > code
        grep -qx 143 code || kill -KILL $!
    """
    shell, terminal = pty.fork()
    if shell == 0:
        os.execvp("sh", ["sh", "-mc", script, PROGRAM, SOCKET])
    with contextlib.suppress(OSError):  # That is how a terminal says that they have all gone.
        while os.read(terminal, 4096):
            pass
    os.waitpid(shell, 0)
    assert int(open("code").read()) == 128 + SIGTERM


def a_signal_leaves_a_stuck_reader_whole_messages(number):
    with Distributor() as distributor:
        venue = Venue(50_000)
        distributor.publish_from(venue, 50_000)
        keen, stuck = distributor.attach("keen"), distributor.attach("stuck")
        keen.catch_up(venue)
        distributor.process.send_signal(number)
        assert distributor.process.wait(60) == -number
        keen.read_to_end(venue)
        stuck.read_to_end(venue)
        assert ("end" in keen.notices) == (number == SIGTERM)
        assert stuck.notices == ["snapshot"]


def a_stuck_reader_does_not_delay_the_close_of_another_after_a_signal():
    with Distributor() as distributor:
        venue = Venue(50_000)
        distributor.publish_from(venue, 50_000)
        keen, stuck = distributor.attach("keen"), distributor.attach("stuck")
        keen.catch_up(venue)
        distributor.process.terminate()
        keen.read_to_end(venue)

        # If that had taken the whole two seconds, there would be no time left for this one.
        assert stuck.lines.read().endswith("\nend\n")


# Whoever runs this script may ignore these, and serve would inherit that.
for number in (SIGINT, SIGHUP):
    signal.signal(number, signal.SIG_DFL)

for number in (SIGINT, SIGHUP, SIGTERM):
    for source_ends in (False, True):
        the_waiting_input_comes_first(number, source_ends)
    for second in (SIGINT, SIGHUP, SIGTERM):
        the_first_signal_decides(number, second)
for number in (SIGINT, SIGHUP) * 40:
    a_signal_to_the_whole_pipeline_cuts_the_feed_off(number)
for number in (SIGINT, SIGHUP):  # A script's `&` ignores the one, and nohup the other.
    a_signal_that_was_ignored_at_startup_stays_ignored(number)
for unread_updates in (0, 1, 20_000, 32_000):  # The last all but fills the largest pipe.
    a_signal_sends_no_end_if_the_source_died_unnoticed(unread_updates)
a_busy_machine_does_not_hide_a_dead_source(tries=20)
a_signal_ends_a_background_job_whose_input_is_the_terminal()
a_signal_leaves_a_stuck_reader_whole_messages(SIGTERM)
a_signal_leaves_a_stuck_reader_whole_messages(SIGINT)
a_signal_leaves_a_stuck_reader_whole_messages(signal.SIGKILL)
a_stuck_reader_does_not_delay_the_close_of_another_after_a_signal()
