// What each device has been granted, and the descriptors that serve it.

part of timetable

// A reservation, the descriptor that serves it, and the level of the cue at which it begins.
type Booking { reservation: Reservation, descriptor: Descriptor, level: Level }

fn Booking.endpoint(self) -> Endpoint { @reservation.transfer.endpoint }

fn Booking.turn(self) -> Turn {
  Turn { slot: @reservation.slot(), time: @reservation.transfer.time() }
}

// A change or a setting that's waiting. At its cue, `outgoing` all stop and `incoming` all begin.
// Until then the device holds `old_time`, on top of the time of its latest grants.
type Switch { cue: Cue, outgoing: List<Booking>, incoming: List<Booking>, old_time: List<Turn> }
  claim not @incoming.is_empty()
  claim every frame: Size {
    total(@old_time, frame) == max(time_of(@outgoing, frame) - time_of(@incoming, frame), 0)
  }

// The steady bookings are those that run whether or not the waiting switch has taken effect.
type Device { steady: List<Booking> = [], waiting: Switch? = none }
  claim if @waiting is some(switch) {
    is_one_each(@steady + switch.outgoing) and is_one_each(@steady + switch.incoming)
  } else {
    is_one_each(@steady)
  }
  // All its streams have one speed and one count of hubs, even those that are on their way out.
  claim if @waiting is some(switch) {
    share_route(@steady + switch.incoming, @steady + switch.incoming)
      and share_route(@steady + switch.outgoing, @steady + switch.incoming)
  } else {
    share_route(@steady, @steady)
  }

fn Device.has_joined(self) -> Bool {
  claim result == any endpoint: Endpoint { entry_at(@new_setting(), endpoint) is not none }

  not @steady.is_empty() or @waiting is not none
}

// The latest grant at an endpoint, even if it's still waiting.
fn Device.latest(self, endpoint: Endpoint) -> Booking? {
  claim result == entry_at(@new_setting(), endpoint)

  booking_at(@steady, endpoint) else booking_at((try @waiting).incoming, endpoint)
}

// Whether each request has the device's speed and hubs, or for a new device, the first request's.
fn Device.accepts_routes(self, requests: [Request]) -> Bool {
  claim result == are_on_route(requests, @new_setting())

  booking = @steady.first() else @waiting?.incoming.first()
  known = booking?.reservation.transfer else requests.first()?.transfer else return true
  requests.all(each => each.transfer.speed == known.speed and each.transfer.hubs == known.hubs)
}

fn booking_at(bookings: [Booking], endpoint: Endpoint) -> Booking? {
  bookings[try bookings.find_where(each => each.endpoint() == endpoint)]
}

fn turns_of(bookings: [Booking]) -> List<Turn> {
  claim every frame: Size { total(result, frame) == time_of(bookings, frame) }

  bookings.map(each => each.turn())
}

// Does the same as `loads.subtract_all(turns_of(bookings))`, but saves each leave an allocation.
fn release_time(edit loads: Loads, bookings: [Booking]) {
  claim every frame in 0..loads.frames {
    loads.time_in(frame) == (old loads).time_in(frame) - time_of(bookings, frame)
  }

  for done, booking in bookings {
    invariant every frame in 0..loads.frames {
      loads.time_in(frame)
        == (old loads).time_in(frame)
          - bookings[..done].sum(each => each.reservation.time_in(frame))
    }

    Turn { slot, time } = booking.turn()
    loads.subtract(slot, time)
  }
}

// Gives each request a free descriptor, in the slot where it was placed, that begins at the cue.
fn install(
  edit pool: Pool,
  edit tree: Tree,
  requests: [Request],
  placed: [Turn],
  cue: Cue,
) -> List<Booking> {
  proved require tree.is_sound() and pool.agrees_with(tree)
  claim tree.is_sound() and pool.agrees_with(tree)
  claim result.size == requests.size and are_grants(result, requests, placed, cue)
  claim are_installed(result, old pool, old tree, tree)
  claim pool.has_handed_out(requests.size, old pool)

  var bookings = List<Booking>()
  for at, request in requests {
    invariant tree.is_sound() and pool.agrees_with(tree)
    invariant bookings.size == at and are_grants(bookings, requests, placed, cue)
    invariant are_installed(bookings, old pool, old tree, tree)
    invariant pool.has_handed_out(at, old pool)

    (transfer, slot) = (request.transfer, placed[at].slot)
    descriptor = pool.acquire() else panic("there's a free descriptor for each request")
    tree.install(descriptor, slot, transfer, cue)

    Cue { version, level } = cue
    reservation = Reservation { transfer, period: slot.period, phase: slot.phase, version }
    bookings.push(Booking { reservation, descriptor, level })
  }

  bookings
}

// Has the bookings' descriptors stop at the cue.
fn hand_over(edit tree: Tree, bookings: [Booking], cue: Cue) {
  proved require tree.is_sound()
  claim tree.is_sound() and are_handed_over(bookings, cue, old tree, tree)

  for done, booking in bookings {
    invariant tree.is_sound() and are_handed_over(bookings[..done], cue, old tree, tree)

    proof holds_one_more(bookings, done)
    tree.hand_over(booking.descriptor, cue)
  }
}

// Ends the bookings' descriptors, as of the version `until`.
fn retire(edit pool: Pool, edit tree: Tree, bookings: [Booking], until: Version) {
  proved require tree.is_sound() and pool.agrees_with(tree) and can_retire(bookings, pool, tree)
  claim tree.is_sound() and are_ended(bookings, until, old tree, tree)
  claim pool.agrees_with(tree) and are_retired(bookings, until, old pool, pool)

  for done, booking in bookings {
    invariant tree.is_sound() and are_ended(bookings[..done], until, old tree, tree)
    invariant pool.agrees_with(tree) and are_retired(bookings[..done], until, old pool, pool)

    proof holds_one_more(bookings, done)
    tree.end(booking.descriptor, until)
    pool.retire(Removal { descriptor: booking.descriptor, slot: booking.reservation.slot(), until })
  }
}

// Takes back descriptors that have handed over already. They need no more writes, so the tree is
// only there to prove that the pool still agrees with it.
fn retire_replaced(edit pool: Pool, tree: ProofOnly<Tree>, bookings: [Booking]) {
  proved require pool.agrees_with(tree) and can_retire(bookings, pool, tree)
  claim pool.agrees_with(tree) and are_retired(bookings, 0, old pool, pool)

  for done, booking in bookings {
    invariant pool.agrees_with(tree) and are_retired(bookings[..done], 0, old pool, pool)

    proof holds_one_more(bookings, done)
    pool.retire_replaced(booking.descriptor, booking.reservation.slot())
  }
}
