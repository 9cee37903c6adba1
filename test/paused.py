#!/usr/bin/env python3
"""What paused readers cost when they've chosen the same busy symbols."""
import gc
import random
import statistics

from desk import stopwatch
from harness import Distributor, attach_request, connect

MAX_BURST_DELAY = 0.005
MAX_KB = 100_000_000 // 1024


def ready_reader(name, symbols):
    lines = connect(attach_request(name, symbols)).makefile()
    while not lines.readline().startswith("ready"):
        pass
    return lines


class Bursts:
    """A source with 5,000 orders in 500 symbols, and ann, who keeps up with S499."""

    def __init__(self, distributor):
        self.distributor, self.sequence, self.delays = distributor, 5000, []
        orders = "".join(f"add {k} {k} S{k % 500} buy 10.25 100\n" for k in range(1, 5001))
        distributor.publish(orders, 5000)
        self.ann = ready_reader("ann", ["S499"])

    def send(self, ids):
        """Changes these orders, and then one of ann's. Returns the lines that aren't hers."""
        numbered = enumerate([*ids, 499], self.sequence + 1)
        lines = [f"change {at} {id} S{id % 500} buy 10.25 {at}\n" for at, id in numbered]
        self.sequence += len(lines)
        elapsed = stopwatch(self.distributor)
        self.distributor.send("".join(lines))
        assert self.ann.readline() == f"skip {self.sequence - 1}\n"
        assert self.ann.readline() == lines.pop()
        self.delays.append(elapsed())
        return "".join(lines)

    def check_figures(self):
        delay, peak = statistics.median(self.delays), self.distributor.peak_memory()
        print(f"a burst typically took {delay * 1000:.1f} ms, in {peak // 1000} MB")
        assert delay <= MAX_BURST_DELAY and peak < MAX_KB


def two_hundred_pause_on_a_busy_symbol():
    with Distributor() as distributor:
        bursts = Bursts(distributor)
        paused = [ready_reader("paused", ["S1"]) for _ in range(200)]
        changes = bursts.send([1] * 1499)
        assert [row["LAG"] for row in distributor.rows()] == ["0"] + ["1499"] * 200
        assert paused[0].read(len(changes)) == changes
        assert [row["LAG"] for row in distributor.rows()] == ["0", "0"] + ["1499"] * 199
        for _ in range(29):
            bursts.send([1] * 1499)
        bursts.check_figures()


def no_crowd_with_a_few_choices_costs_more_however_they_spell_them(draw):
    with Distributor() as distributor:
        bursts, paused = Bursts(distributor), []
        others = [f"S{number}" for number in range(2, 20)]
        choices = [["S1", *draw.sample(others, draw.randint(4, 9))] for _ in range(draw.randint(1, 4))]
        for _ in range(draw.randint(200, 400)):
            symbols = draw.choice(choices)
            spelled = draw.sample(symbols, len(symbols)) + draw.sample(symbols, 1)
            paused.append(ready_reader("paused", spelled))
            bursts.send([1])
            if draw.random() < 0.2:
                paused.pop(0).close()

        bursts.delays.clear()
        size = draw.choice([10, 300, 1499])
        for _ in range(60_000 // size):
            bursts.send(draw.choices([1, 501, 2, 3], k=size))
        bursts.check_figures()


gc.disable()  # A pause of this script's own would count against serve.
two_hundred_pause_on_a_busy_symbol()
for seed in range(5):
    no_crowd_with_a_few_choices_costs_more_however_they_spell_them(random.Random(seed))
