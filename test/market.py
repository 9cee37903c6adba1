#!/usr/bin/env python3
"""Readers of chosen symbols, with a million orders in 500 symbols."""
import select

from desk import Desk, begin_measuring
from harness import MILLION, Distributor, attach_request, connect, market_ids, market_symbol, wait_until


def market(distributor):
    return Desk(distributor, MILLION, market_symbol)


def read_snapshot(lines, sequence, count):
    assert lines.readline() == f"snapshot {sequence} {count}\n"
    orders = {lines.readline() for _ in range(count)}
    assert lines.readline() == f"ready {sequence}\n"
    return orders


def each_reader_gets_whichever_is_smaller_for_it():
    with Distributor() as distributor:
        desk = market(distributor)
        desk.ann.close()
        worked = distributor.cpu_time()
        ann = connect(attach_request("ann", ["S1"])).makefile()
        others = {f"order {id} S1 buy 10.25 100\n" for id in market_ids(1)[1:]}
        assert read_snapshot(ann, MILLION, 2000) == others | {"order 1 S1 buy 10.25 100\n"}
        assert distributor.cpu_time() - worked <= 0.25

        bob = distributor.attach("bob").lines
        read_snapshot(bob, MILLION, MILLION)
        last = MILLION + 100_000
        changes = [desk.change(at, 1) for at in range(MILLION + 1, last + 1)]
        distributor.publish("".join(changes), last)
        distributor.send("end\n")
        assert bob.readlines() == changes + ["end\n"]

        hers = ann.readlines()
        cut = hers.index(f"snapshot {last} 2000\n")
        assert 0 < cut < 20_000 and hers[:cut] == changes[:cut]
        assert sorted(hers[cut + 1 : -2]) == sorted(others | {f"order 1 S1 buy 10.25 {last}\n"})
        assert hers[-2:] == [f"ready {last}\n", "end\n"]


def join_at_once(desk, choices):
    with desk.distributor.held_still():
        newcomers = [connect(attach_request("new", symbols)) for symbols in choices]
    while len(select.select(newcomers, [], [], 0)[0]) < len(newcomers):
        desk.check_delay(lambda: None)
    return newcomers


def twenty_readers_do_not_hold_up_the_feed_as_they_join_pause_and_leave(symbol_count):
    with Distributor() as distributor:
        desk = market(distributor)
        choices = [[f"S{first + n}" for n in range(symbol_count)] for first in range(20)]
        paused = join_at_once(desk, choices)
        for _ in range(10):
            desk.relay([desk.random.randint(1, 40) for _ in range(50_000)])
            desk.check_delay(distributor.status)
        desk.check_delay_after_all(lambda connection: connection.close(), paused)
        desk.check_delays_for(0.5)


def a_gap_or_the_end_can_come_while_newcomers_wait_for_their_snapshots(ending):
    with Distributor() as distributor:
        market(distributor)
        with distributor.held_still():
            newcomers = [connect(attach_request(f"r{n}", ["ZED"])) for n in range(20)]
        wait_until(lambda: distributor.row("r19"))
        distributor.send(ending)
        snapshot = f"snapshot {MILLION} 0\nready {MILLION}\n"
        for connection in newcomers:
            received = connection.makefile().read()
            if ending == "end\n":
                assert received == snapshot + "end\n"
            else:
                assert received.removeprefix(snapshot) == "stale gap\nend\n"


begin_measuring()
each_reader_gets_whichever_is_smaller_for_it()
for symbol_count in (1, 1000):
    twenty_readers_do_not_hold_up_the_feed_as_they_join_pause_and_leave(symbol_count)
for ending in ("end\n", "skip 1\nend\n"):
    a_gap_or_the_end_can_come_while_newcomers_wait_for_their_snapshots(ending)
