// What each device has been granted, and the descriptors that serve it.

part of timetable

// A reservation, the descriptor that serves it, and the level of the cue at which it begins.
type Booking { reservation: Reservation, descriptor: Descriptor, level: Level }

fn Booking.endpoint(self) -> Endpoint { @reservation.transfer.endpoint }

fn Booking.turn(self) -> Turn {
  Turn { slot: @reservation.slot(), time: @reservation.transfer.time() }
}

// A change or a setting that's waiting. At its cue, `outgoing` all stop and `incoming` all begin.
// Until then the device holds `old_time`, on top of the time of its latest grants.
type Switch { cue: Cue, outgoing: List<Booking>, incoming: List<Booking>, old_time: List<Turn> }

// The steady bookings are those that run whether or not the waiting switch has taken effect.
type Device { steady: List<Booking> = [], waiting: Switch? = none }

fn Device.has_joined(self) -> Bool { not @steady.is_empty() or @waiting is not none }

// The latest grant at an endpoint, even if it's still waiting.
fn Device.latest(self, endpoint: Endpoint) -> Booking? {
  booking_at(@steady, endpoint) else booking_at((try @waiting).incoming, endpoint)
}

fn booking_at(bookings: [Booking], endpoint: Endpoint) -> Booking? {
  bookings[try bookings.find_where(each => each.endpoint() == endpoint)]
}

fn turns_of(bookings: [Booking]) -> List<Turn> { bookings.map(each => each.turn()) }

fn release_time(edit loads: Loads, bookings: [Booking]) {
  for booking in bookings { loads.subtract(booking.turn().slot, booking.turn().time) }
}

// Gives each request a free descriptor, in the slot where it was placed, that begins at the cue.
fn install(
  edit pool: Pool,
  edit tree: Tree,
  requests: [Request],
  placed: [Turn],
  cue: Cue,
) -> List<Booking> {
  var bookings = List<Booking>()
  for at, request in requests {
    (transfer, slot) = (request.transfer, placed[at].slot)
    descriptor = pool.acquire() else panic("there's a free descriptor for each request")
    tree.install(descriptor, slot, transfer, cue)

    Cue { version, level } = cue
    reservation = Reservation { transfer, period: slot.period, phase: slot.phase, version }
    bookings.push(Booking { reservation, descriptor, level })
  }

  bookings
}

// Has the bookings' descriptors stop at the cue.
fn hand_over(edit tree: Tree, bookings: [Booking], cue: Cue) {
  for booking in bookings { tree.hand_over(booking.descriptor, cue) }
}

// Ends the bookings' descriptors, as of the version `until`.
fn retire(edit pool: Pool, edit tree: Tree, bookings: [Booking], until: Version) {
  for booking in bookings {
    tree.end(booking.descriptor, until)
    pool.retire(Removal { descriptor: booking.descriptor, slot: booking.reservation.slot(), until })
  }
}

// Takes back descriptors that have handed over already.
fn retire_replaced(edit pool: Pool, bookings: [Booking]) {
  for booking in bookings {
    pool.retire_replaced(booking.descriptor, booking.reservation.slot())
  }
}
