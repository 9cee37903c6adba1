#!/usr/bin/env python3
"""Slow and stuck readers of the built program, on real sockets that really fill up."""
from harness import Distributor, Venue


def a_stuck_reader_gets_whichever_is_smaller():
    with Distributor("--far", "0") as distributor:
        venue = Venue(60_000)
        distributor.publish_from(venue, 100_000)
        keen, stuck = distributor.attach("keen"), distributor.attach("stuck")
        stuck.catch_up(venue)

        # The snapshot is about as large as 40,000 updates, and a socket holds about 6,000.
        for missed, snapshots in [(20_000, 1), (80_000, 2)]:
            for _ in range(missed // 10_000):
                distributor.publish_from(venue, 10_000)
                keen.catch_up(venue)
            assert distributor.row("stuck")["LAG"] == str(missed)
            assert (distributor.row("stuck")["BACKLOG"] == "-") == (snapshots == 2)
            stuck.catch_up(venue)
            assert stuck.notices == ["snapshot", "ready"] * snapshots
            assert distributor.row("stuck")["SNAPSHOTS"] == str(snapshots)
        assert keen.notices == ["snapshot", "ready"]


def a_current_reader_gets_all_of_the_largest_read():
    with Distributor("--far", "0") as distributor:
        venue, reader = Venue(10), distributor.attach("ann")
        reader.catch_up(venue)
        with distributor.held_still():
            distributor.send(venue.updates(2_000))  # These all but fill the pipe.
        reader.catch_up(venue)
        assert reader.notices == ["snapshot", "ready"]


def a_reader_slower_than_the_feed_still_gets_whole_lists():
    with Distributor("--far", "0") as distributor:
        venue = Venue(25_000)
        distributor.publish_from(venue, 50_000)
        slow = distributor.attach("slow")
        for _ in range(8):
            distributor.publish_from(venue, 25_000)
            for _ in range(6_000):
                slow.read_line(venue)
        assert slow.notices[:4] == ["snapshot", "ready"] * 2


def a_gap_interrupts_a_snapshot_between_messages():
    with Distributor() as distributor:
        venue = Venue(50_000)
        distributor.publish_from(venue, 50_000)
        reader = distributor.attach("ann")
        venue.update()  # This one is lost.
        distributor.send(venue.updates(5) + venue.refresh())
        distributor.publish_from(venue, 100)
        assert distributor.row("ann")["STATE"] == "stale"
        reader.catch_up(venue)
        assert reader.notices == ["snapshot", "stale", "snapshot", "ready"]
        assert distributor.row("ann")["STATE"] == "current"


a_stuck_reader_gets_whichever_is_smaller()
a_current_reader_gets_all_of_the_largest_read()
a_reader_slower_than_the_feed_still_gets_whole_lists()
a_gap_interrupts_a_snapshot_between_messages()
