#!/usr/bin/env python3
"""The log that serve writes to its standard error."""
import subprocess

from harness import Distributor, Venue


def a_log_that_nobody_reads_does_not_stop_the_feed():
    with Distributor(log=subprocess.PIPE) as distributor:
        venue, reader = Venue(10), distributor.attach("ann")
        for _ in range(5_000):
            venue.update()  # Losing this one costs two lines in the log.
            distributor.send(venue.refresh())
            reader.catch_up(venue)


a_log_that_nobody_reads_does_not_stop_the_feed()
