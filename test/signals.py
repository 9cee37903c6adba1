#!/usr/bin/env python3
"""Which signals end the feed properly, and which cut it off."""
import os
import signal
import subprocess
import time
from signal import SIGHUP, SIGINT, SIGTERM

from harness import EMPTY_LIST, PROGRAM, SOCKET, Distributor, opening


def attach_to_empty_list():
    command = [PROGRAM, "attach", SOCKET]
    reader = subprocess.Popen(command, stdout=subprocess.PIPE, stderr=subprocess.DEVNULL, text=True)
    assert reader.stdout.read(len(EMPTY_LIST)) == EMPTY_LIST
    return reader


def the_waiting_input_comes_first(number, source_ends):
    with Distributor(log=subprocess.PIPE) as distributor:
        ann, process = attach_to_empty_list(), distributor.process
        with distributor.held_still():
            distributor.send(opening(2) + "end\n" * source_ends)
            process.send_signal(number)
        has_end = source_ends or number == SIGTERM
        assert ann.stdout.read() == opening(2) + "end\n" * has_end
        assert ann.wait(60) == (0 if has_end else 1)
        assert process.wait(60) == -number
        log = process.stderr.read().decode()
        cut_off = f"cut off after 2: interrupted by {number.name}\nnoon: the feed was cut off\n"
        assert log == ("" if has_end else cut_off), log


def a_signal_to_the_whole_pipeline_cuts_the_feed_off(number):
    pipes = {"stdin": subprocess.PIPE, "stdout": subprocess.PIPE, "bufsize": 0}
    with (
        subprocess.Popen(["cat"], process_group=0, **pipes) as cat,
        Distributor(log=subprocess.PIPE, source=cat.stdout, process_group=cat.pid) as distributor,
    ):
        ann = attach_to_empty_list()
        cat.stdin.write(opening(2).encode())
        assert ann.stdout.read(len(opening(2))) == opening(2)
        os.killpg(cat.pid, number)
        assert ann.stdout.read() == "" and ann.wait(60) == 1
        assert distributor.process.wait(60) == -number
        assert distributor.process.stderr.read().endswith(b"\nnoon: the feed was cut off\n")


def the_first_signal_decides(first, second):
    with Distributor() as distributor:
        distributor.publish(opening(100_000), 100_000)
        bob = distributor.attach("bob")
        distributor.process.send_signal(first)
        time.sleep(0.25)  # Stet takes a SIGINT within 0.2 s for an echo of the first signal.
        phase, ending = ("ended", ["end"]) if first == SIGTERM else ("cut off", [])
        assert distributor.status()[0].startswith(f"{phase} at sequence 100000:")
        distributor.process.send_signal(second)
        assert bob.lines.read().splitlines()[100_001:] == ["ready 100000", *ending]
        assert distributor.process.wait(60) == -first


def a_signal_that_was_ignored_at_startup_stays_ignored(number):
    with Distributor(preexec_fn=lambda: signal.signal(number, signal.SIG_IGN)) as distributor:
        ann = attach_to_empty_list()
        distributor.process.send_signal(number)
        time.sleep(0.1)
        distributor.publish(opening(2), 2)
        distributor.process.terminate()
        assert ann.stdout.read() == opening(2) + "end\n"
        assert distributor.process.wait(60) == -SIGTERM


# Whoever runs this script may ignore these, and serve would inherit that.
for number in (SIGINT, SIGHUP):
    signal.signal(number, signal.SIG_DFL)

for number in (SIGINT, SIGHUP, SIGTERM):
    for source_ends in (False, True):
        the_waiting_input_comes_first(number, source_ends)
    for second in (SIGINT, SIGHUP, SIGTERM):
        the_first_signal_decides(number, second)
for number in (SIGINT, SIGHUP) * 40:
    a_signal_to_the_whole_pipeline_cuts_the_feed_off(number)
for number in (SIGINT, SIGHUP):  # A script's `&` ignores the one, and nohup the other.
    a_signal_that_was_ignored_at_startup_stays_ignored(number)
