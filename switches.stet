// A *switch* swaps some of a device's streams for others in one edit. A join, a change and a
// setting are each carried out by one. If it has to wait for its frame, a later call finishes it.

part of timetable

// Keeps a device's streams at these endpoints, and swaps all its others for the requests in one
// edit. The requests are placed in the order given.
fn Timetable.switch(edit self, address: Address, kept: EndpointSet, requests: [Request])
    fails Refusal {
  proved require address < @devices.size and are_apart(requests, address, kept)
  claim (fails :bad_route) == not are_on_route(requests, (old @devices)[address].new_setting())
  claim if succeeds {
    is_outcome(
      @devices[address].new_setting(),
      (old @devices)[address].new_setting(),
      kept,
      requests,
      @versions.latest,
    )
  }

  claim if succeeds {
    @has_published(old self, level_of(common_period(requests))) and @has_switched(old self, address)
  } else {
    Controller.publish never called and @versions.latest == old @versions.latest
  }

  claim if succeeds
      and (old @devices)[address].steady.is_empty()
      and requests is [only]
      and only.replaced is none {
    @reservation(address, only.transfer.endpoint) is some(granted)
      and granted.phase < granted.period
      and (old self).is_lightest(address, granted.slot())
  }

  claim if fails refusal {
    identical(@devices, old @devices)
      and (refusal is :bad_route or @is_fair_to_switch(refusal, address, kept, requests))
  }

  claim identical(@devices, (old @devices).with_item_at(address, @devices[address]))
  claim @versions.keeps_edits_of(old @versions, none)
  claim every cue: Cue {
    cue.version > old @versions.latest or @versions.waiter(cue) == (old @versions).waiter(cue)
  }

  if not @devices[address].accepts_routes(requests) { fail :bad_route }
  if @devices[address].waiting is not none { fail :change_waiting }

  spec earlier = self
  proof bookings_split(@devices[address].steady, kept)
  outgoing = @devices[address].steady.filter(each => not kept[each.endpoint()])
  old_turns = turns_of(outgoing)
  @placed.clear()
  @loads.subtract_all(old_turns)
  proof lightest_has_most_room(earlier, address, @loads)
  prove every frame in 0..@config.frames {
    @config.budget - @loads.time_in(frame) == earlier.time_left(address, kept, frame)
  }

  {
    place(edit @loads, edit @placed, @config.budget, requests)
    find_descriptors(edit @pool, edit @tree, requests.size)
  } catch refusal {
    @loads.subtract_all(@placed)
    @loads.add_all(old_turns)
    proof reclaiming_is_sound(earlier, @tree, @pool)
    fail refusal
  }

  cue = Cue { version: @versions.next(), level: level_of(common_period(requests)) }
  incoming = install(edit @pool, edit @tree, requests, @placed, cue)
  spec installed = (@tree, @pool)
  proof grants_are_requests(incoming, requests, @placed, cue, address, kept)
  proof switch_is_prepared(earlier, address, kept, incoming, cue, @tree, @pool)
  proof settings_follow_switch(
    earlier.devices[address].steady,
    incoming,
    requests,
    @placed,
    cue,
    address,
    kept,
  )
  proof route_survives_switch(earlier.devices[address].steady, incoming, requests, kept)
  @devices[address].steady.retain(each => kept[each.endpoint()])
  if cue.level == 0 {
    // No later edit can overtake this one, so its old time is free at once.
    retire(edit @pool, edit @tree, outgoing, cue.version)
    @devices[address].steady += incoming
    _ = @versions.publish()
    proof switching_at_once_is_sound(
      earlier,
      address,
      kept,
      incoming,
      @devices[address],
      installed.0,
      installed.1,
      @tree,
      @pool,
    )
  } else {
    hand_over(edit @tree, outgoing, cue)
    old_time = turns.excess(old_turns, @placed)
    @loads.add_all(old_time)
    @devices[address].waiting = Switch { cue, outgoing, incoming, old_time }
    @versions.publish_waiting(cue.level, address)
    proof waiting_is_sound(earlier, address, kept, @devices[address], installed.0, @tree, @pool)
  }

  // Each total fits beside the other devices' time, so the larger of the two does.
  prove every frame in 0..@config.frames { @loads.time_in(frame) <= @config.budget }
  prove every frame in 0..@config.frames {
    @loads.time_in(frame) - time_taken(@devices[address], frame)
      == @config.budget - earlier.time_for(address, frame)
  }

  proof totals_follow_edit(earlier.devices, address, @devices)
}

// Takes back the old time and the old descriptors of each switch that has taken effect.
fn Timetable.finish_switches(edit self) {
  claim @has_only_finished(old self) and @versions.has_only_learned(old @versions)
  claim @keeps_settings_of(old self)
  claim every address: Address {
    every endpoint: Endpoint {
      @booking(address, endpoint) == (old self).booking(address, endpoint)
    }
  }

  claim every cue: Cue {
    @versions.waiter(cue) is none
      or (versions.is_ahead(cue) and not cue.has_come(@versions.started))
  }

  @versions.refresh()
  while @versions.find_started() is some(address) {
    // Finishing a switch changes nobody's latest setting, and so nobody's speed or hubs.
    invariant @has_only_finished(old self) and @keeps_settings_of(old self)
    invariant every cue: Cue {
      @versions.waiter(cue) is none or cue.has_come(@versions.started) or versions.is_ahead(cue)
    }

    @finish_switch(address)
  }
}

fn Timetable.finish_switch(edit self, address: Address) {
  proved require awaited(@devices, address) is some(cue) and cue.has_come(@versions.started)
  claim @has_only_finished(old self) and @keeps_settings_of(old self)
  claim every cue: Cue {
    @versions.waiter(cue) is none or (old @versions).waiter(cue) is not none
  }

  spec earlier = self
  proof device_can_retire(earlier, address)
  switch =
    @devices[address].waiting.take() else panic("a device that's listed as waiting has a switch")
  @loads.subtract_all(switch.old_time)
  retire_replaced(edit @pool, @tree, switch.outgoing)
  @versions.end_wait(switch.cue)
  @devices[address].steady += switch.incoming
  proof finishing_is_sound(earlier, address, @devices[address], @pool)
}
