#!/usr/bin/env python3
"""What it costs the other readers when some abandon their snapshots of a large list."""
import random
import re
import select
import socket

from desk import Desk, begin_measuring
from harness import MILLION, Distributor, wait_until


def eight_stuck_readers_close_at_once():
    with Distributor() as distributor:
        desk = Desk(distributor, MILLION)
        stuck = [desk.stuck_reader(changes=20_000) for _ in range(8)]
        desk.check_delay(lambda: [connection.close() for connection in stuck])
        desk.check_delays_for(2)


def eight_stuck_readers_read_on_after_a_gap_and_its_refresh():
    with Distributor() as distributor:
        desk = Desk(distributor, MILLION)
        received = {desk.stuck_reader(changes=20_000): [] for _ in range(8)}
        desk.lose_an_update()
        desk.refresh(0, [5])

        def read_on():
            for connection in select.select(received, [], [], 0)[0]:
                received[connection].append(connection.recv(1 << 18).decode())

        desk.check_delays_for(2, read_on)
        distributor.send("end\n")
        for connection, pieces in received.items():
            unfinished, rest = ("".join(pieces) + connection.makefile().read()).split("stale gap\n")
            assert re.fullmatch(r"snapshot \d+ 1000000\n(order \d+ ACME buy \S+ \d+\n)+", unfinished)
            start = int(rest.split()[1])
            later = range(start + 1, desk.sequence + 1)
            assert rest == (
                f"snapshot {start} 1\norder 5 ACME buy 10.25 {start}\nready {start}\n"
                + "".join(desk.change(at, 5) for at in later)
                + "end\n"
            )


def a_crowd_reads_on_after_a_gap_and_a_large_refresh():
    with Distributor() as distributor:
        desk = Desk(distributor, MILLION)
        stuck = [desk.stuck_reader(changes=1) for _ in range(500)]
        desk.lose_an_update()
        desk.refresh(0, desk.ids)
        desk.check_delay_after_all(WAYS_TO_ABANDON["read on"], stuck)
        desk.check_delays_for(0.5)
        for connection in stuck:
            wait_until(lambda: b"\nstale gap\nsnapshot " in connection.recv(1 << 18, socket.MSG_PEEK))


WAYS_TO_ABANDON = {
    "close": socket.socket.close,
    "stop sending": lambda connection: connection.shutdown(socket.SHUT_WR),
    "stop receiving": lambda connection: connection.shutdown(socket.SHUT_RD),
    "read on": lambda connection: connection.recv(1 << 18),
}


def no_way_of_abandoning_snapshots_holds_up_the_feed(way, meanwhile):
    print(way, "after", meanwhile)
    draw = random.Random(way + meanwhile)
    with Distributor() as distributor:
        desk = Desk(distributor, draw.randint(200_000, 400_000))
        count = draw.choice([4, 12, 40])
        stuck = [desk.stuck_reader(draw.randint(1_000, 400_000 // count)) for _ in range(count)]
        stuck += [desk.stuck_reader(changes=0) for _ in range(draw.randint(0, 900))]
        if meanwhile == "a gap":
            desk.lose_an_update()
        if meanwhile != "changes":
            desk.refresh(desk.sequence, range(draw.randint(1, 50_000)))
        desk.check_delay_after_all(WAYS_TO_ABANDON[way], stuck)
        desk.check_delays_for(0.5)


begin_measuring()
eight_stuck_readers_close_at_once()
eight_stuck_readers_read_on_after_a_gap_and_its_refresh()
a_crowd_reads_on_after_a_gap_and_a_large_refresh()
for way in WAYS_TO_ABANDON:
    # Without a gap, a reader that reads on just finishes its snapshot.
    for meanwhile in ["a gap"] if way == "read on" else ["changes", "a gap", "a new list"]:
        no_way_of_abandoning_snapshots_holds_up_the_feed(way, meanwhile)
