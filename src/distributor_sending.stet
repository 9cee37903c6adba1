// The readers' share of a turn: offering snapshots, sending lines and dropping what's left over.
part of distributor

fn Distributor.send_to_all(edit self, phase: Phase) uses Net, Clock {
  proved require phase is :live or phase == @source.phase
  proved require all_follow(@clients, @feed, @excerpts, phase)
  claim all_follow(@clients, @feed, @excerpts, phase)
    and all_are_served(@clients, @feed, @excerpts, phase)

  // These are all that it can call, and none of them waits.
  claim never uses Net except [Net.write_some, Net.read_some, Net.unacked_bytes]

  // Every client has a turn, and only one that's finished is closed.
  claim Client.send.calls.size == old @clients.size
  claim every Client.send(client) returned _ {
    client.is_finished() or any kept in @clients { identical(kept, client) }
  }

  // A reader that has kept up isn't far behind on updates that it hasn't been offered.
  claim before Feed.drop_far_backlog(_) { Client.send.calls.size == old @clients.size }
  claim before Excerpts.drop_far_backlogs(_, _) { Client.send.calls.size == old @clients.size }
  claim Feed.drop_far_backlog called and Excerpts.drop_far_backlogs called

  // Once a choice's last reader has gone, its excerpt goes too, and its backlog is set aside.
  claim all_have_readers(@excerpts, @clients)
  claim last Excerpts.drop_far_backlogs(weighed) returned _
    and @excerpts.are_lost_backlogs_in(@discards, weighed)

  @keep_up(phase)
  offers = @snapshots.make_offers(@awaited_slots(), @feed, @inflow(), edit @excerpts)
  @give_turns(offers, phase)
  for _, offer in take offers { @discards.add_listing(take offer.listing) }
  @clients.retain(client => not client.is_finished())
  @drop_far_backlogs(phase)
  @drop_unneeded(phase)
  @sift(phase)
}

// The steps of `send_to_all` keep the first of these before the readers' turns, and the second
// after.

spec fn Distributor.has_kept_up(self, phase: Phase) -> Bool {
  (phase is :live or phase == @source.phase)
    and all_follow(@clients, @feed, @excerpts, phase)
    and @excerpts.have_kept_up(@feed)
}

spec fn Distributor.has_served(self, phase: Phase) -> Bool {
  @has_kept_up(phase) and all_are_served(@clients, @feed, @excerpts, phase)
}

fn Distributor.keep_up(edit self, phase: Phase) {
  proved require phase is :live or phase == @source.phase
  proved require all_follow(@clients, @feed, @excerpts, phase)
  claim @has_kept_up(phase)

  @excerpts.keep_up(@feed, edit @discards)
  prove every client in @clients { client.follows_feed(@feed, @excerpts, phase) } by {
    keeps_following(
      client,
      (old @excerpts).journal(client.slot(), @feed),
      @excerpts.journal(client.slot(), @feed),
      phase,
    )
  }
}

fn Distributor.drop_far_backlogs(edit self, phase: Phase) {
  proved require @has_served(phase)
  claim @has_served(phase)

  @feed.drop_far_backlog()
  @feed.forget_changes()
  @excerpts.drop_far_backlogs(@feed)
}

fn Distributor.drop_unneeded(edit self, phase: Phase) {
  proved require @has_served(phase)
  claim @has_served(phase)
  claim all_have_readers(@excerpts, @clients)
  claim @excerpts.are_lost_backlogs_in(@discards, old @excerpts)

  needs = @clients.filter_map(client => client.need(@excerpts.journal(client.slot(), @feed)))
  @excerpts.drop_unneeded(needs, edit @discards)
}

fn Distributor.sift(edit self, phase: Phase) {
  proved require @has_served(phase) and all_have_readers(@excerpts, @clients)
  claim @has_served(phase) and all_have_readers(@excerpts, @clients)

  @snapshots.sift(edit @excerpts)
}

fn Distributor.awaited_slots(self) -> List<Slot?> {
  var slots = List<Slot?>()
  for client in @clients {
    if @awaits_snapshot(client) { slots.push(client.slot()) }
  }

  slots
}

fn Distributor.give_turns(edit self, offers: Offers, phase: Phase) {
  proved require @has_kept_up(phase)
  proved require are_from_their_journals(offers, @feed, @excerpts)
  claim @has_served(phase)
  claim Client.send.calls.size == old @clients.size
  claim every Client.send(client) returned _ {
    any kept in @clients { identical(kept, client) }
  }

  now = Clock.monotonic()
  for index, edit client in @clients {
    journal = @excerpts.journal(client.slot(), @feed)
    is_put_off = match client.begin_turn(journal, now) {
      :current => false
      :in_burst => @in_burst.puts_off(index)
      :catching_up => @catching_up.puts_off(index)
    }

    offer = offers.get(client.slot())
    client.send(journal, offer, phase, is_put_off, edit @gauge, edit @discards)
  }

  @in_burst.end_turn()
  @catching_up.end_turn()
}

fn Distributor.awaits_snapshot(self, client: Client) -> Bool {
  client.awaits_snapshot(@excerpts.journal(client.slot(), @feed))
}
