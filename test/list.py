#!/usr/bin/env python3
"""`list` on real sockets: with a million orders, on a moving feed, and as the feed finishes."""
import os
import subprocess

from harness import MILLION, PROGRAM, SOCKET, Distributor, StandIn, Venue
from harness import market_ids, market_symbol, opening


def start_list(*symbols):
    command = [PROGRAM, "list", SOCKET, *[f"--symbol={symbol}" for symbol in symbols]]
    return subprocess.Popen(command, stdout=subprocess.PIPE, stderr=subprocess.PIPE, text=True)


def expect_list(lister, text):
    assert lister.stdout.read() == text
    assert lister.wait(60) == 0 and lister.stderr.read() == ""


def expect_no_list(lister, reason):
    printed, message = lister.communicate(timeout=60)
    assert (lister.returncode, printed) == (1, "") and reason in message, message


def snapshot(sequence, orders):
    lines = "".join(f"order {id} {orders[id]}\n" for id in sorted(orders, key=int))
    return f"snapshot {sequence} {len(orders)}\n{lines}ready {sequence}\n"


def market(ids):
    return {id: f"{market_symbol(id)} buy 10.25 100" for id in ids}


def open_market(distributor):
    distributor.publish(opening(MILLION, market_symbol), MILLION)


def a_million_orders_take_five_seconds_and_a_pager_costs_serve_nothing():
    expected = snapshot(MILLION, market(range(1, MILLION + 1)))
    with Distributor() as distributor:
        open_market(distributor)

        # Other scripts run beside this one, so the time on the wall would mostly measure them.
        def cpu_time():
            return distributor.cpu_time() + os.times().children_user + os.times().children_system

        start = cpu_time()
        expect_list(start_list(), expected)
        assert cpu_time() - start <= 5

        pager, head = start_list(), start_list()
        first = f"snapshot {MILLION} {MILLION}\n"
        assert pager.stdout.readline() == head.stdout.readline() == first
        assert distributor.status()[2:] == []
        assert os.getpriority(os.PRIO_PROCESS, pager.pid) == min(os.nice(0) + 5, 19)
        head.stdout.close()
        assert head.wait(60) == 141 and head.stderr.read() == ""
        distributor.send("end\n")
        assert distributor.process.wait(60) == 0
        expect_list(pager, expected.removeprefix(first))


def it_works_while_serve_waits_for_a_reader(last_input, summary):
    with Distributor() as distributor:
        open_market(distributor)
        with distributor.attach("ann").lines:
            distributor.send(last_input)
            distributor.process.stdin.close()
            distributor.wait_for(summary)
            if summary == "stale":
                expect_no_list(start_list("S1"), "stale")
            else:
                expect_list(start_list("S1"), snapshot(MILLION, market(market_ids(1))))


def lists_of_a_moving_feed_are_exact_and_change_no_readers_lines():
    def chosen(orders, symbols):
        return {id: terms for id, terms in orders.items() if not symbols or terms[0] in symbols}

    venue = Venue(30_000, symbols="ABC")
    with Distributor() as distributor:
        distributor.publish_from(venue, 60_000)
        ann = distributor.attach("ann")
        ann.catch_up(venue)
        history, listers = {venue.sequence: dict(venue.orders.terms)}, []
        for symbols in ["", "A", "BC", "Z"] * 8:
            listers.append((start_list(*symbols), symbols))
            for _ in range(4):
                update = venue.update()
                history[venue.sequence] = dict(venue.orders.terms)
                distributor.send(update)
                assert ann.lines.readline() == update
        for lister, symbols in listers:
            first = lister.stdout.readline()
            sequence = int(first.split()[1])
            expected = snapshot(sequence, chosen(history[sequence], symbols))
            assert expected.startswith(first)
            expect_list(lister, expected.removeprefix(first))
        distributor.send("end\n")
        assert ann.lines.read() == "end\n"


def it_prints_all_of_its_first_snapshot_or_nothing():
    def answered_with(text):
        lister = start_list()
        with stand_in.accept(b"attach list\n") as connection:
            connection.sendall(text.encode())
        return lister

    start, rest = "snapshot 12 2\norder 10 A buy 1 1\n", "order 9 A buy 1 1\nready 12\n"
    with StandIn() as stand_in:
        for size in range(len(start + rest)):
            expect_no_list(answered_with((start + rest)[:size]), "went away")
        expect_no_list(answered_with(start + "stale gap\n"), "stale")
        for wrong in ("ready 12\n", rest.replace("9", "10"), "hello\n"):
            expect_no_list(answered_with(start + wrong), "isn't a snapshot")
        for later in ("", "remove 13 9\nremo", "stale gap\n", "snapshot 12 0\nready 12\n", "end\n"):
            expected = snapshot(12, {9: "A buy 1 1", 10: "A buy 1 1"})
            expect_list(answered_with(start + rest + later), expected)


a_million_orders_take_five_seconds_and_a_pager_costs_serve_nothing()
for last_input, summary in (("end\n", "ended"), ("", "cut off"), ("remo", "stale")):
    it_works_while_serve_waits_for_a_reader(last_input, summary)
lists_of_a_moving_feed_are_exact_and_change_no_readers_lines()
it_prints_all_of_its_first_snapshot_or_nothing()
