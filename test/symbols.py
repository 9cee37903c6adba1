#!/usr/bin/env python3
"""Readers of chosen symbols, on real sockets: their lines, their lag and their backlogs."""
import random
import subprocess

from harness import EMPTY_LIST, PROGRAM, SOCKET, Distributor, attach_request, connect, wait_until

MOVES = """\
add 1 1 ACME buy 10 100
add 2 2 BOLT sell 20 50
add 3 3 acme buy 9 10
change 4 2 ACME sell 20 50
change 5 1 BOLT buy 10 100
remove 6 1
change 7 2 ACME sell 21 50
remove 8 3
"""
MOVES_IN_ACME = """\
add 1 1 ACME buy 10 100
skip 3
add 4 2 ACME sell 20 50
remove 5 1
skip 6
change 7 2 ACME sell 21 50
"""
REFRESH = "snapshot 8 0\nready 8\n"


def expect(lines, text):
    received = lines.read(len(text))
    assert received == text, received[:1000]


def start(*arguments, **options):
    return subprocess.Popen([PROGRAM, *arguments], stdout=subprocess.PIPE, text=True, **options)


def lag_counts_only_the_readers_own_updates():
    with Distributor() as distributor:
        ann = distributor.attach("ann", ["ACME"]).lines
        expect(ann, EMPTY_LIST)
        distributor.publish(MOVES, 8)
        assert distributor.figures("ann") == "behind 0 4 100 1"
        expect(ann, MOVES_IN_ACME)
        assert distributor.figures("ann") == "current 7 0 0 1"
        distributor.send("add 10 4 BOLT buy 5 1\nsnapshot 20 1\norder 9 BOLT buy 5 1\nready 20\n")
        expect(ann, "stale gap\nsnapshot 20 0\nready 20\n")


def a_refresh_with_no_gap_counts_as_one_in_lag(symbols):
    with Distributor() as distributor:
        ann = distributor.attach("ann", symbols).lines
        expect(ann, EMPTY_LIST)
        distributor.send("snapshot 0 2\norder 1 BOLT buy 5 1\norder 2 BOLT buy 6 1\nready 0\n")
        distributor.wait_for("2 orders")
        assert distributor.figures("ann") == "behind 0 1 - 2"


def chosen_symbols_can_feed_another_distributor(sent, received):
    with Distributor() as up:
        relay = start("attach", SOCKET, "--symbol", "ACME", "--name", "relay")
        down = start("serve", "down.sock", stdin=relay.stdout)
        status = [PROGRAM, "status", "down.sock"]
        wait_until(lambda: up.row("relay") and subprocess.run(status, capture_output=True).stdout)
        reader = start("attach", "down.sock")
        expect(reader.stdout, EMPTY_LIST)
        up.send(sent + "end\n")
        assert reader.stdout.read() == received + "end\n"
        assert [process.wait(60) for process in (up.process, relay, down, reader)] == [0] * 4


def a_command_can_have_the_largest_choice_and_so_can_a_caller_just_before_the_end():
    symbols = [f"{number:064}" for number in range(1000)]
    with Distributor() as distributor:
        order = f"7 {symbols[-1]} buy 1 1\n"
        distributor.publish(f"add 1 {order}add 2 8 {symbols[-1]}0 buy 1 1\n", 2)
        command = start("attach", SOCKET, *[f"--symbol={each}" for each in symbols], "--", "cat")
        wait_until(lambda: distributor.row("cat"))
        with distributor.held_still():
            late = [connect(attach_request("x" * 100, symbols)).makefile() for _ in range(5)]
            distributor.send("end\n")
        for lines in [command.stdout, *late]:
            assert lines.read() == f"snapshot 2 1\norder {order}ready 2\nend\n"
        assert command.wait(60) == 0


def other_symbols_cost_a_paused_reader_neither_its_backlog_nor_memory():
    def change_bolt(first, last):
        program = f'BEGIN {{ for (k = {first}; k <= {last}; k++) print "change", k, "2 BOLT buy 10", k }}'
        subprocess.run(["awk", program], stdout=distributor.process.stdin, check=True)
        distributor.wait_for(f"live at sequence {last}:")

    with Distributor() as distributor:
        ann = distributor.attach("ann", ["ACME"]).lines
        hers = "add 1 1 ACME buy 10 1\n"
        hers += "".join(f"change {k} 1 ACME buy 10 {k}\n" for k in range(2, 20_001))
        distributor.send(hers + "add 20001 2 BOLT buy 10 1\n")
        change_bolt(20_002, 1_000_000)
        early_peak = distributor.peak_memory()
        change_bolt(1_000_001, 10_000_000)
        distributor.publish("remove 10000001 1\n", 10_000_001)
        expect(ann, EMPTY_LIST + hers + "skip 10000000\nremove 10000001 1\n")
        assert distributor.peak_memory() <= 2 * early_peak


class Follower:
    """A plain model of what one reader is owed, by the rules for choosing symbols in README.md."""

    def __init__(self, distributor, name, symbols):
        self.name, self.symbols = name, symbols
        self.lines = distributor.attach(name, symbols).lines
        expect(self.lines, EMPTY_LIST)
        self.read_to, self.sent_to, self.owed, self.ids = 0, 0, [], set()

    def hear(self, sequence, id, terms):
        if terms and (not self.symbols or terms.split()[0] in self.symbols):
            line = f"{'change' if id in self.ids else 'add'} {sequence} {id} {terms}\n"
            self.ids.add(id)
        elif id in self.ids:
            line = f"remove {sequence} {id}\n"
            self.ids.remove(id)
        else:
            return
        self.owed.append(line if sequence == self.sent_to + 1 else f"skip {sequence - 1}\n{line}")
        self.sent_to = sequence

    def read(self):
        expect(self.lines, "".join(self.owed))
        self.read_to, self.owed = self.sent_to, []

    def figures(self):
        state = "behind" if self.owed else "current"
        return f"{state} {self.read_to} {len(self.owed)} {sum(map(len, self.owed))} 1"


def every_readers_lines_and_figures_match_the_model(draw):
    symbols, open_ids, sequence = ["A", "a", "AB", "B", "BRK.B"], set(), 0
    with Distributor() as distributor:
        followers = [Follower(distributor, f"r{n}", draw.sample(symbols, n % 4)) for n in range(8)]
        followers += [Follower(distributor, f"{one.name}b", one.symbols[::-1]) for one in followers]
        for _ in range(300):
            burst = ""
            for _ in range(draw.choice([1, 1, 3, 30])):
                while draw.random() < 0.1:
                    sequence += draw.choice([1, 2, 1000])
                    burst += f"skip {sequence}\n"
                sequence, id = sequence + 1, draw.randrange(12)
                kind = draw.choice(["change", "change", "remove"]) if id in open_ids else "add"
                terms = "" if kind == "remove" else f"{draw.choice(symbols)} buy 1 {sequence}"
                (open_ids.add if terms else open_ids.remove)(id)
                burst += f"{kind} {sequence} {id} {terms}".rstrip() + "\n"
                for follower in followers:
                    follower.hear(sequence, id, terms)
            distributor.publish(burst, sequence)
            draw.choice(followers).read()
            for follower in followers:
                assert distributor.figures(follower.name) == follower.figures()
        distributor.send("end\n")
        for follower in followers:
            assert follower.lines.read() == "".join(follower.owed) + "end\n"


lag_counts_only_the_readers_own_updates()
for symbols in ([], ["ACME"]):
    a_refresh_with_no_gap_counts_as_one_in_lag(symbols)
chosen_symbols_can_feed_another_distributor(MOVES, MOVES_IN_ACME)
chosen_symbols_can_feed_another_distributor(MOVES + REFRESH, f"{MOVES_IN_ACME}stale gap\n{REFRESH}")
a_command_can_have_the_largest_choice_and_so_can_a_caller_just_before_the_end()
other_symbols_cost_a_paused_reader_neither_its_backlog_nor_memory()
for seed in range(4):
    every_readers_lines_and_figures_match_the_model(random.Random(seed))
