// A *switch* swaps some of a device's streams for others in one edit. A join, a change and a
// setting are each carried out by one. If it has to wait for its frame, a later call finishes it.

part of timetable

// Keeps a device's streams at these endpoints, and swaps all its others for the requests in one
// edit. The requests are placed in the order given.
fn Timetable.switch(edit self, address: Address, kept: EndpointSet, requests: [Request])
    fails Refusal {
  proved require address < @devices.size and are_apart(requests, address, kept)
  claim (fails :bad_route) == not are_on_route(requests, (old @devices)[address].new_setting())
  claim if succeeds {
    is_outcome(
      @devices[address].new_setting(),
      (old @devices)[address].new_setting(),
      kept,
      requests,
      @versions.latest,
    )
  }

  claim if succeeds {
    @has_published(old self, level_of(common_period(requests))) and @has_switched(old self, address)
  } else {
    Controller.publish never called and @versions.latest == old @versions.latest
  }

  claim if succeeds
      and (old @devices)[address].steady.is_empty()
      and requests is [only]
      and only.replaced is none {
    @reservation(address, only.transfer.endpoint) is some(granted)
      and granted.phase < granted.period
      and (old self).is_lightest(address, granted.slot())
  }

  claim if fails refusal {
    identical(@devices, old @devices)
      and (refusal is :bad_route or @is_fair_to_switch(refusal, address, kept, requests))
  }

  claim identical(@devices, (old @devices).with_item_at(address, @devices[address]))
  claim @versions.keeps_edits_of(old @versions, none)
  claim every cue: Cue {
    cue.version > old @versions.latest or @versions.waiter(cue) == (old @versions).waiter(cue)
  }

  @devices[address].check_switch(requests)

  // The outgoing streams' time counts as free for the requests.
  spec earlier = self
  proof bookings_split(@devices[address].steady, kept)
  proof outgoing_time_counts_as_free(earlier, address, kept)
  outgoing = @devices[address].steady.filter(each => not kept[each.endpoint()])
  old_turns = turns_of(outgoing)
  reserve(
    edit @loads,
    edit @placed,
    edit @pool,
    edit @tree,
    @config.budget,
    old_turns,
    requests,
  ) catch refusal {
    proof reclaiming_is_sound(earlier, @tree, @pool)
    fail refusal
  }

  // Nothing can be refused from here on.
  cue = Cue { version: @versions.next(), level: level_of(common_period(requests)) }
  incoming = install(edit @pool, edit @tree, requests, @placed, cue)
  spec draft = Draft { address, kept, incoming, cue, links: @tree, pool: @pool }
  proof installing_is_sound(earlier, draft, requests, @placed)

  edit device = @devices[address]
  device.steady.retain(each => kept[each.endpoint()])
  if cue.level == 0 {
    publish_at_once(edit @versions, edit @pool, edit @tree, outgoing)
    device.steady += incoming
  } else {
    switch = Switch { cue, outgoing, incoming, old_time: turns.excess(old_turns, @placed) }
    publish_waiting(edit @versions, edit @loads, edit @tree, address, switch)
    device.waiting = switch
  }

  proof publishing_is_sound(earlier, draft, @devices[address], @tree, @pool)
  proof loads_follow_edit(earlier, address, @devices, @loads)
}

fn Device.check_switch(self, requests: [Request]) fails Refusal {
  if not @accepts_routes(requests) { fail :bad_route }
  if @waiting is not none { fail :change_waiting }
}

// Publishes a switch that takes effect in the next frame. No later edit can overtake it, so its old
// time stays free.
fn publish_at_once(edit versions: Versions, edit pool: Pool, edit tree: Tree, outgoing: [Booking]) {
  proved require tree.is_sound() and pool.agrees_with(tree) and can_retire(outgoing, pool, tree)

  retire(edit pool, edit tree, outgoing, versions.next())
  _ = versions.publish()
}

// Publishes a switch that waits for its cue. Its outgoing streams run until then, so it takes back
// as much of their time as the incoming ones don't cover. Each total fits beside the other devices'
// time, so the larger of the two does.
fn publish_waiting(
  edit versions: Versions,
  edit loads: Loads,
  edit tree: Tree,
  address: Address,
  switch: Switch,
) {
  proved require tree.is_sound()

  hand_over(edit tree, switch.outgoing, switch.cue)
  loads.add_all(switch.old_time)
  versions.publish_waiting(switch.cue.level, address)
}

// Takes back the old time and the old descriptors of each switch that has taken effect.
fn Timetable.finish_switches(edit self) {
  claim @has_only_finished(old self) and @versions.has_only_learned(old @versions)
  claim every cue: Cue {
    @versions.waiter(cue) is none
      or (versions.is_ahead(cue) and not cue.has_come(@versions.started))
  }

  @versions.refresh()
  while @versions.find_started() is some(address) { @finish_switch(address) }
}

fn Timetable.finish_switch(edit self, address: Address) {
  proved require awaited(@devices, address) is some(cue) and cue.has_come(@versions.started)
  claim @has_only_finished(old self)
  claim every cue: Cue {
    @versions.waiter(cue) is none or (old @versions).waiter(cue) is not none
  }

  spec earlier = self
  proof device_can_retire(earlier, address)
  switch =
    @devices[address].waiting.take() else panic("a device that's listed as waiting has a switch")
  @loads.subtract_all(switch.old_time)
  retire_replaced(edit @pool, proof_only(@tree), switch.outgoing)
  @versions.end_wait(switch.cue)
  @devices[address].steady += switch.incoming
  proof finishing_is_sound(earlier, address, @devices[address], @pool)
}
