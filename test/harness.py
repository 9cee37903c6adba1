"""What the scripts share: a running distributor, a venue that feeds it, and a strict reader."""
import contextlib
import itertools
import os
import random
import signal
import socket
import subprocess
import time

PROGRAM = os.environ["PROGRAM"]
SOCKET = "feed.sock"
EMPTY_LIST = "snapshot 0 0\nready 0\n"
MILLION = 1_000_000
MARKET_SYMBOLS = 500


def wait_until(test):
    deadline, pause = time.monotonic() + 60, 0.0001
    while not test():
        assert time.monotonic() < deadline, "timed out"
        time.sleep(pause)
        pause = min(pause * 2, 0.01)


def connect(request):
    connection = socket.socket(socket.AF_UNIX)
    connection.connect(SOCKET)
    connection.settimeout(60)
    connection.sendall(request)
    return connection


def attach_request(name, symbols):
    choice = f"only {' '.join(symbols)}\t" if symbols else ""
    return f"{choice}attach {name}\n".encode()


def acme(_id):
    return "ACME"


def market_symbol(id):
    """In the market, the orders go round the symbols S0 to S499."""
    return f"S{id % MARKET_SYMBOLS}"


def market_ids(number):
    """The orders in the symbol with this number, when the market has a million."""
    return range(number or MARKET_SYMBOLS, MILLION + 1, MARKET_SYMBOLS)


def opening(order_count, symbol_of=acme):
    """The lines that add orders 1 to order_count, each with its id as its sequence number."""
    ids = range(1, order_count + 1)
    return "".join(f"add {id} {id} {symbol_of(id)} buy 10.25 100\n" for id in ids)


@contextlib.contextmanager
def children():
    """A list for processes, which are killed at the end."""
    processes = []
    try:
        yield processes
    finally:
        for process in processes:
            process.kill()
            process.wait()


class Distributor:
    def __init__(self, *options, log=None, source=subprocess.PIPE, **start):
        command = [PROGRAM, "serve", SOCKET, *options]
        self.process = subprocess.Popen(command, stdin=source, stderr=log, **start)

    def __enter__(self):
        command = [PROGRAM, "status", SOCKET]
        wait_until(lambda: subprocess.run(command, capture_output=True).returncode == 0)
        return self

    def __exit__(self, *_):
        self.process.kill()
        self.process.wait()

    @contextlib.contextmanager
    def held_still(self):
        """Whatever happens meanwhile is all waiting for it when it goes on."""
        self.process.send_signal(signal.SIGSTOP)
        os.waitpid(self.process.pid, os.WUNTRACED)
        yield
        self.process.send_signal(signal.SIGCONT)

    def cpu_time(self):
        # This is the clock that clock_getcpuclockid names, which Python lacks.
        return time.clock_gettime(~self.process.pid << 3 | 2)

    def peak_memory(self):
        with open(f"/proc/{self.process.pid}/status") as lines:
            return next(int(line.split()[1]) for line in lines if line.startswith("VmHWM:"))

    def send(self, text):
        self.process.stdin.write(text.encode())
        self.process.stdin.flush()

    def publish(self, text, sequence):
        """Sends lines that lead to this sequence number, and waits until they've been taken in."""
        self.send(text)
        self.wait_for(f"live at sequence {sequence}:")

    def publish_from(self, venue, count):
        self.publish(venue.updates(count), venue.sequence)

    def status(self):
        with connect(b"status\n") as connection:
            return connection.makefile().read().splitlines()

    def wait_for(self, summary):
        wait_until(lambda: summary in self.status()[0])

    def rows(self):
        _, header, *rows = self.status()
        return [dict(zip(header.split(), row.split())) for row in rows]

    def row(self, name):
        return next((reader for reader in self.rows() if reader["NAME"] == name), None)

    def figures(self, name):
        """The reader's STATE, SEQUENCE, LAG, BACKLOG and SNAPSHOTS, with spaces between them."""
        return " ".join(list(self.row(name).values())[1:-1])

    def attach(self, name, symbols=()):
        reader = Reader(connect(attach_request(name, symbols)).makefile())
        wait_until(lambda: self.row(name))
        return reader


class StandIn:
    """Listens in the distributor's place, so that a script can answer a command as it likes."""

    def __enter__(self):
        with contextlib.suppress(FileNotFoundError):
            os.remove(SOCKET)
        self.listener = socket.socket(socket.AF_UNIX)
        self.listener.bind(SOCKET)
        self.listener.listen()
        self.listener.settimeout(60)
        return self

    def __exit__(self, *_):
        self.listener.close()

    def accept(self, request):
        connection, _ = self.listener.accept()
        assert connection.recv(100) == request
        return connection


class Orders:
    """A list of orders, with a digest that's cheap to compare at every sequence number."""

    def __init__(self):
        self.terms, self.digest = {}, 0

    def set(self, id, terms):
        if id in self.terms:
            self.digest ^= hash((id, self.terms.pop(id)))
        if terms:
            self.terms[id] = terms
            self.digest ^= hash((id, terms))


class Venue:
    def __init__(self, id_count, symbols=("ACME",)):
        self.random, self.id_count = random.Random(1), id_count
        self.symbols = itertools.cycle(symbols)
        self.orders, self.sequence, self.digests = Orders(), 0, [0]

    def updates(self, count):
        return "".join(self.update() for _ in range(count))

    def update(self):
        below = self.random.randrange
        id = str(below(self.id_count))
        kind = "add" if id not in self.orders.terms else "change" if below(4) else "remove"
        symbol = next(self.symbols)
        terms = "" if kind == "remove" else f"{symbol} sell {below(999)}.{below(99)} {below(9999)}"
        self.orders.set(id, terms)
        self.sequence += 1
        self.digests.append(self.orders.digest)
        return f"{kind} {self.sequence} {id} {terms}".rstrip() + "\n"

    def refresh(self):
        lines = "".join(f"order {id} {terms}\n" for id, terms in self.orders.terms.items())
        return f"snapshot {self.sequence} {len(self.orders.terms)}\n{lines}ready {self.sequence}\n"


class Reader:
    """Reads only when it's asked to, and checks its list against the venue's at every step."""

    def __init__(self, lines):
        self.lines, self.sequence, self.notices = lines, None, []

    def catch_up(self, venue):
        while self.sequence != venue.sequence:
            assert self.read_line(venue), "the feed broke off"

    def read_to_end(self, venue):
        while self.read_line(venue):
            pass

    def read_line(self, venue):
        line = self.lines.readline()
        if not line:
            return False
        assert line.endswith("\n"), f"half a message: {line!r}"
        kind, *fields = line.split()
        if kind == "order":
            assert self.sequence is None and fields[0] not in self.orders.terms, line
            self.orders.set(fields[0], " ".join(fields[1:]))
        elif kind in ("add", "change", "remove"):
            self.sequence += 1
            assert int(fields[0]) == self.sequence, line
            self.orders.set(fields[1], " ".join(fields[2:]))
        else:
            self.take_notice(kind, fields)
        assert self.sequence is None or self.orders.digest == venue.digests[self.sequence], line
        return True

    def take_notice(self, kind, fields):
        assert kind in ("snapshot", "ready", "stale", "end"), kind
        self.notices.append(kind)
        if kind == "snapshot":
            self.orders, self.sequence, self.promised = Orders(), None, fields
        elif kind == "ready":
            assert self.promised == [*fields, str(len(self.orders.terms))]
            self.sequence = int(fields[0])
        elif kind == "stale":
            self.orders = self.sequence = None
