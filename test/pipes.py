#!/usr/bin/env python3
"""What a pipe has been given when a signal ends the command that prints to it."""
import fcntl
import os
import random
import signal
import subprocess
import sys
import termios
import time

from harness import PROGRAM, SOCKET, Distributor, connect, wait_until

BEST_BID = os.path.join(os.path.dirname(__file__), "../examples/best_bid.py")


def unread_bytes(pipe):
    return int.from_bytes(fcntl.ioctl(pipe, termios.FIONREAD, bytes(4)), sys.byteorder)


def wait_until_full(pipe):
    def has_stopped_filling():
        before = unread_bytes(pipe)
        time.sleep(0.02)
        return 0 < before == unread_bytes(pipe)

    wait_until(has_stopped_filling)


def half_a_price_does_not_pass_for_a_price():
    with Distributor() as distributor:
        distributor.publish("add 1 1 ACME buy 987.25 100\n", 1)
        attach = subprocess.Popen([PROGRAM, "attach", SOCKET], stdout=subprocess.PIPE)
        wait_until(lambda: unread_bytes(attach.stdout))
        burst = "".join(f"change {k} 1 ACME buy 987.25 100\n" for k in range(2, 10_001))
        distributor.publish(burst, 10_000)
        wait_until_full(attach.stdout)
        attach.terminate()
        assert attach.wait(60) == -signal.SIGTERM
        given = attach.stdout.read()
        command = subprocess.run([BEST_BID, "ACME"], input=given, capture_output=True)
        assert given.endswith(b"\n"), given[-60:]
        assert (command.stdout, command.stderr) == (b"ACME 987.25\n", b"the feed broke off\n")


def expect_whole_lines(arguments, number, draw):
    reading_end, writing_end = os.pipe()
    fcntl.fcntl(writing_end, fcntl.F_SETPIPE_SZ, draw.choice([4096, 16_384, 65_536]))
    process = subprocess.Popen([PROGRAM, *arguments], stdout=writing_end)
    os.close(writing_end)
    with open(reading_end, "rb", buffering=0) as pipe:
        given = b"".join(pipe.read(draw.randint(1, 5000)) for _ in range(draw.randint(0, 3)))
        if not given or draw.random() < 0.7:
            wait_until_full(pipe)
        process.send_signal(number)

        # Output that was left waiting for its reader would get two seconds.
        assert process.wait(1.5) == -number
        given += pipe.readall()
        assert given.endswith(b"\n"), (arguments, number, given[-60:])


def no_signal_cuts_a_line_of_any_command(sizes, draw):
    with Distributor() as distributor:
        count = 200_000 // min(sizes)
        lines = [f"add {k} {k} A buy 1 ".ljust(draw.choice(sizes) - 1, "9") for k in range(1, count)]
        distributor.publish("\n".join(lines) + "\n", count - 1)
        _rows_in_status = [connect(b"only Z\tattach " + b"x" * 100 + b"\n") for _ in range(700)]
        wait_until(lambda: len(distributor.status()) == 702)
        for command, *options in (["attach"], ["attach", "--symbol=A"], ["list"], ["status"]):
            for number in (signal.SIGTERM, signal.SIGINT, signal.SIGHUP, signal.SIGKILL):
                expect_whole_lines([command, SOCKET, *options], number, draw)


def no_line_grows_beyond_what_a_pipe_takes_whole():
    def longest(start):
        return f"{start} buy 1 ".ljust(4095, "9") + "\n"

    with Distributor() as distributor:
        readers = []
        refresh = f"snapshot 0 1\n{longest('order 0 B')}ready 0\n"
        for sequence, text in enumerate([refresh, longest("add 1 1 A"), longest("change 2 0 A")]):
            distributor.publish(text, sequence)
            readers += [distributor.attach(f"r{sequence}{choice}", choice) for choice in ("", "A")]
        distributor.send("end\n")
        assert max(len(line) for reader in readers for line in reader.lines) == 4096


# Whoever runs this script may ignore these, and the commands would inherit that.
for number in (signal.SIGINT, signal.SIGHUP):
    signal.signal(number, signal.SIG_DFL)

half_a_price_does_not_pass_for_a_price()
for seed, sizes in enumerate([range(30, 60), range(30, 4097), [2048, 2049], [4095], [4096]]):
    no_signal_cuts_a_line_of_any_command(sizes, random.Random(seed))
no_line_grows_beyond_what_a_pipe_takes_whole()
