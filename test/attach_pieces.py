#!/usr/bin/env python3
"""`attach` against a stand-in for the distributor, whose lines arrive in pieces."""
import fcntl
import subprocess
import termios

from harness import PROGRAM, SOCKET, StandIn, wait_until

FEED = b"snapshot 1 1\norder 7 trend buy 1 10\nready 1\nend\n"


def is_all_read(connection):
    return fcntl.ioctl(connection, termios.TIOCOUTQ, bytes(4)) == bytes(4)


def prints_just_the_whole_lines(stand_in, sent, piece_size):
    command = [PROGRAM, "attach", SOCKET]
    with subprocess.Popen(command, stdout=subprocess.PIPE, stderr=subprocess.DEVNULL) as attach:
        with stand_in.accept(b"attach -\n") as connection:
            for start in range(0, len(sent), piece_size):
                wait_until(lambda: is_all_read(connection))
                connection.sendall(sent[start:start + piece_size])
        printed, _ = attach.communicate(timeout=60)
        assert printed == sent[:sent.rfind(b"\n") + 1], (sent, piece_size, printed)
        assert attach.returncode == (0 if sent == FEED else 1), (sent, piece_size)


with StandIn() as stand_in:
    for size in range(len(FEED) + 1):
        for piece_size in (1, 7, 100):
            prints_just_the_whole_lines(stand_in, FEED[:size], piece_size)
