// What each loop over a list of bookings does to the descriptors, and facts about such lists.

part of timetable

// Whether each booking is for the request at its position, in the slot where that was placed.
spec fn are_grants(bookings: [Booking], requests: [Request], placed: [Turn], cue: Cue) -> Bool {
  bookings.size <= min(requests.size, placed.size) and every at, each in bookings {
    each.reservation.transfer == requests[at].transfer
      and each.reservation.period == placed[at].slot.period
      and each.reservation.phase == placed[at].slot.phase
      and each.cue() == cue
  }
}

// Whether the bookings have been given descriptors that were free, and no other has been touched.
spec fn are_installed(bookings: [Booking], pool: Pool, earlier: Tree, later: Tree) -> Bool {
  (every each in bookings { each.is_in(later, no_handover) }) and every each: Descriptor {
    if holds(bookings, each) {
      pool.is_free(each) and earlier.home(each) is none
    } else {
      later.home(each) == earlier.home(each)
        and later.contents(each) == earlier.contents(each)
        and (later.home(each) is not none or later.link_of(each) == earlier.link_of(each))
    }
  }
}

spec fn are_handed_over(bookings: [Booking], handover: Cue, earlier: Tree, later: Tree) -> Bool {
  keeps_homes(earlier, later) and every each: Descriptor {
    was = earlier.contents(each)
    later.contents(each) == if holds(bookings, each) { Contents { ..was, handover } } else { was }
  }
}

spec fn are_ended(bookings: [Booking], until: Version, earlier: Tree, later: Tree) -> Bool {
  keeps_homes(earlier, later) and every each: Descriptor {
    was = earlier.contents(each)
    later.contents(each) == if holds(bookings, each) { Contents { ..was, until } } else { was }
  }
}

spec fn keeps_homes(earlier: Tree, later: Tree) -> Bool {
  every each: Descriptor {
    later.home(each) == earlier.home(each)
      and (later.home(each) is not none or later.link_of(each) == earlier.link_of(each))
  }
}

spec fn can_retire(bookings: [Booking], pool: Pool, links: Tree) -> Bool {
  every at, each in bookings {
    links.home(each.descriptor) is some(slot)
      and slot.period == each.reservation.period
      and slot.phase == each.reservation.phase
      and pool.removal_of(each.descriptor) is none
      and not holds(bookings[..at], each.descriptor)
  }
}

spec fn are_retired(bookings: [Booking], until: Version, earlier: Pool, later: Pool) -> Bool {
  later.size() == earlier.size() + bookings.size and every each: Descriptor {
    if holds(bookings, each) {
      later.removal_of(each)?.until == until
    } else {
      later.removal_of(each) == earlier.removal_of(each)
    }
  }
}

proof fn holds_one_more(bookings: [Booking], done: Size) {
  require done < bookings.size
  claim every each: Descriptor {
    holds(bookings[..done + 1], each)
      == (holds(bookings[..done], each) or bookings[done].descriptor == each)
  }
}

proof fn entries_are_members(setting: [Booking]) {
  claim every endpoint: Endpoint {
    if entry_at(setting, endpoint) is some(found) {
      setting.has(found) and found.endpoint() == endpoint
    }
  }
}

proof fn members_are_entries(setting: [Booking]) {
  require is_one_each(setting)
  claim every each in setting { entry_at(setting, each.endpoint()) == each }
}

proof fn bookings_join(first: [Booking], second: [Booking]) {
  claim every each: Descriptor {
    holds(first + second, each) == (holds(first, each) or holds(second, each))
  }

  claim every frame: Int {
    time_of(first + second, frame) == time_of(first, frame) + time_of(second, frame)
  }

  claim every endpoint: Endpoint {
    entry_at(first + second, endpoint)
      == (entry_at(first, endpoint) else entry_at(second, endpoint))
  }

  claim if is_one_each(first + second) { is_one_each(first) and is_one_each(second) }
}

// Splitting a setting into what's kept and the rest loses nothing.
proof fn bookings_split(setting: [Booking], kept: EndpointSet) {
  require is_one_each(setting)

  spec first = kept_of(setting, kept)
  spec second = rest_of(setting, kept)
  claim first.size + second.size == setting.size
  claim is_one_each(first) and is_one_each(second) and is_one_each(first + second)
  claim every each: Descriptor {
    holds(setting, each) == (holds(first, each) or holds(second, each))
  }

  claim every frame: Int {
    time_of(setting, frame) == time_of(first, frame) + time_of(second, frame)
  }

  claim every endpoint: Endpoint {
    entry_at(first, endpoint) == (if kept[endpoint] { entry_at(setting, endpoint) } else { none })
      and entry_at(second, endpoint)
        == if kept[endpoint] { none } else { entry_at(setting, endpoint) }
  } by {
    entries_are_members(setting)
    entries_are_members(first)
    entries_are_members(second)
    members_are_entries(setting)
    members_are_entries(first)
  }
}

// A descriptor's words say whose it is.
proof fn words_name_holder(bookings: [Booking], links: Tree, address: Int, handover: Cue) {
  require are_in(bookings, links, address, handover)
  claim every each: Descriptor {
    if holds(bookings, each) {
      links.home(each) is not none
        and links.contents(each).until == no_end
        and links.contents(each).handover == handover
        and address_in(links.contents(each)) == address
    }
  }
}

spec fn address_in(contents: Contents) -> Int? {
  opaque
  Int((try Transfer.unpack(try contents.transfer)).address)
}

// Each descriptor has its stream's endpoint in it, so no two of a setting's are the same.
proof fn descriptors_differ(
  bookings: [Booking],
  pool: Pool,
  links: Tree,
  address: Int,
  handover: Cue,
) {
  require is_one_each(bookings), are_in(bookings, links, address, handover)
  require every each: Descriptor { not holds(bookings, each) or pool.removal_of(each) is none }
  claim can_retire(bookings, pool, links)
}

proof fn bookings_stay(
  bookings: [Booking],
  earlier: Tree,
  later: Tree,
  address: Int,
  handover: Cue,
) {
  require are_in(bookings, earlier, address, handover)
  require every each: Descriptor { not holds(bookings, each) or is_same(each, earlier, later) }
  claim are_in(bookings, later, address, handover)
}

spec fn is_same(descriptor: Descriptor, earlier: Tree, later: Tree) -> Bool {
  later.home(descriptor) == earlier.home(descriptor)
    and later.contents(descriptor) == earlier.contents(descriptor)
}
