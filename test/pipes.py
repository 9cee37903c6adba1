#!/usr/bin/env python3
"""What a pipe has been given when a signal ends the command that prints to it."""
import fcntl
import os
import signal
import subprocess
import sys
import termios
import time

from harness import PROGRAM, SOCKET, Distributor, wait_until

BEST_BID = os.path.join(os.path.dirname(__file__), "../examples/best_bid.py")


def unread_bytes(pipe):
    return int.from_bytes(fcntl.ioctl(pipe, termios.FIONREAD, bytes(4)), sys.byteorder)


def wait_until_full(pipe):
    def has_stopped_filling():
        before = unread_bytes(pipe)
        time.sleep(0.02)
        return 0 < before == unread_bytes(pipe)

    wait_until(has_stopped_filling)


def half_a_price_does_not_pass_for_a_price():
    with Distributor() as distributor:
        distributor.publish("add 1 1 ACME buy 987.25 100\n", 1)
        attach = subprocess.Popen([PROGRAM, "attach", SOCKET], stdout=subprocess.PIPE)
        wait_until(lambda: unread_bytes(attach.stdout))
        burst = "".join(f"change {k} 1 ACME buy 987.25 100\n" for k in range(2, 10_001))
        distributor.publish(burst, 10_000)
        wait_until_full(attach.stdout)
        attach.terminate()
        assert attach.wait(60) == -signal.SIGTERM
        given = attach.stdout.read()
        command = subprocess.run([BEST_BID, "ACME"], input=given, capture_output=True)
        assert given.endswith(b"\n"), given[-60:]
        assert (command.stdout, command.stderr) == (b"ACME 987.25\n", b"the feed broke off\n")


half_a_price_does_not_pass_for_a_price()
