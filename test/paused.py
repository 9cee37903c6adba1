#!/usr/bin/env python3
"""What paused readers cost when they've chosen the same busy symbols."""
import random
import statistics

from desk import Desk, begin_measuring
from harness import Distributor, attach_request, connect, market_symbol

MAX_BURST_DELAY = 0.005
MAX_KB = 100_000_000 // 1024


def ready_reader(name, symbols):
    lines = connect(attach_request(name, symbols)).makefile()
    while not lines.readline().startswith("ready"):
        pass
    return lines


class Bursts(Desk):
    """A market of 5,000 orders, in which ann keeps up with S499."""

    def __init__(self, distributor):
        super().__init__(distributor, 5000, market_symbol, anns_symbol="S499")
        self.delays = []

    def send(self, ids):
        """Changes these orders, and then one of ann's."""
        self.delays.append(self.relay([*ids, 499]))

    def check_figures(self):
        delay, peak = statistics.median(self.delays), self.distributor.peak_memory()
        print(f"a burst typically took {delay * 1000:.1f} ms, in {peak // 1000} MB")
        assert delay <= MAX_BURST_DELAY and peak < MAX_KB


def two_hundred_pause_on_a_busy_symbol():
    with Distributor() as distributor:
        bursts = Bursts(distributor)
        paused = [ready_reader("paused", ["S1"]) for _ in range(200)]
        bursts.send([1] * 1499)
        changes = "".join(bursts.change(at, 1) for at in range(5001, 6500))
        assert [row["LAG"] for row in distributor.rows()] == ["0"] + ["1499"] * 200
        assert paused[0].read(len(changes)) == changes
        assert [row["LAG"] for row in distributor.rows()] == ["0", "0"] + ["1499"] * 199
        for _ in range(29):
            bursts.send([1] * 1499)
        bursts.check_figures()


def no_crowd_with_a_few_choices_costs_more_however_they_spell_them(draw):
    with Distributor() as distributor:
        bursts, paused = Bursts(distributor), []
        others = [f"S{number}" for number in range(2, 20)]
        choices = [["S1", *draw.sample(others, draw.randint(4, 9))] for _ in range(draw.randint(1, 4))]
        for _ in range(draw.randint(200, 400)):
            symbols = draw.choice(choices)
            spelled = draw.sample(symbols, len(symbols)) + draw.sample(symbols, 1)
            paused.append(ready_reader("paused", spelled))
            bursts.send([1])
            if draw.random() < 0.2:
                paused.pop(0).close()

        bursts.delays.clear()
        size = draw.choice([10, 300, 1499])
        for _ in range(60_000 // size):
            bursts.send(draw.choices([1, 501, 2, 3], k=size))
        bursts.check_figures()


begin_measuring()
two_hundred_pause_on_a_busy_symbol()
for seed in range(5):
    no_crowd_with_a_few_choices_costs_more_however_they_spell_them(random.Random(seed))
