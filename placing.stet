// Finds the time and the descriptors that a device's requests need.

part of timetable

// Gives the requests their time in place of the old turns, and makes sure that each can have a
// descriptor. A refusal puts the loads back as they were, but leaves `placed` as it got to.
fn reserve(
  edit loads: Loads,
  edit placed: List<Turn>,
  edit pool: Pool,
  edit tree: Tree,
  budget: FrameTime,
  old_turns: [Turn],
  requests: [Request],
) fails Refusal {
  proved require tree.is_sound() and pool.agrees_with(tree)
  proved require every frame in 0..loads.frames {
    loads.time_in(frame) - total(old_turns, frame) <= budget
  }

  placed.clear()
  loads.subtract_all(old_turns)
  {
    place(edit loads, edit placed, budget, requests)
    find_descriptors(edit pool, edit tree, requests.size)
  } catch refusal {
    loads.subtract_all(placed)
    loads.add_all(old_turns)
    fail refusal
  }
}

// Gives each request its time, one after another, and lists their turns in `placed`. If one finds
// no room, those before it keep their time.
fn place(edit loads: Loads, edit placed: List<Turn>, budget: FrameTime, requests: [Request])
    fails Refusal {
  proved require placed.is_empty()
  proved require every frame in 0..loads.frames { loads.time_in(frame) <= budget }
  claim are_placed(placed, requests) and succeeds == (placed.size == requests.size)
  claim every frame in 0..loads.frames {
    (old loads).time_in(frame) + total(placed, frame) == loads.time_in(frame) <= budget
  }

  claim if placed.size > 0 and requests.first() is some(first) and first.replaced is none {
    (old loads).is_lightest(placed[0].slot)
  }

  claim if fails refusal {
    refusal is :too_full(shortage)
      and requests.get(placed.size) is some(next)
      and is_shortage(
        shortage,
        next.transfer,
        next.period,
        loads.frames,
        frame => budget - loads.time_in(frame),
      )
  }

  for request in requests {
    slot = find_room(loads, budget, request.transfer, request.period, request.preferred())
    loads.add(slot, request.transfer.time())
    placed.push(Turn { slot, time: request.transfer.time() })
  }
}

// Picks the lightest slot within the preferred branch, or the lightest of all if that has no room.
fn find_room(
  loads: Loads,
  budget: FrameTime,
  transfer: Transfer,
  period: Period,
  preferred: Slot,
) -> Slot fails Refusal {
  spec time = transfer.time()
  claim if succeeds {
    result.period == period and loads.is_under(result, budget - time)
  }

  claim if succeeds {
    every other: Slot {
      every limit: Int {
        if other.period == period and other.is_within(preferred) and loads.is_under(other, limit) {
          loads.is_under(result, limit)
        }
      }
    }
  }

  claim if fails refusal {
    refusal is :too_full(shortage)
      and shortage.endpoint == transfer.endpoint
      and shortage.needed == time
      and names_full_frames(
        shortage.frames,
        time,
        loads.frames,
        each => budget - loads.time_in(each),
      )
      and every slot: Slot {
        slot.period != period or not loads.is_under(slot, budget - time)
      }
  }

  for branch in [preferred, every_frame] {
    lightest = loads.lightest(period, branch)
    if lightest.busiest + transfer.time() <= budget { return lightest.slot }
  }

  fail :too_full(shortage_of(loads, budget, transfer.endpoint, transfer.time()))
}

fn find_descriptors(edit pool: Pool, edit tree: Tree, count: Size) fails Refusal {
  proved require tree.is_sound() and pool.agrees_with(tree)
  claim tree.is_sound() and pool.agrees_with(tree) and tree.has_only_unlinked(old tree)
  claim pool.keeps_descriptors_of(old pool, tree) and pool.has_noted_frame(old pool)
  claim every each: Descriptor {
    tree.home(each) == (old tree).home(each)
      or ((old pool).removal_of(each) is some(removal) and versions.is_running(removal.until, 0))
  }

  claim every each: Descriptor { not pool.is_free(each) or (old pool).is_out_of_reach(each) }
  claim succeeds == (pool.free >= count)
  claim if fails refusal { refusal is :no_descriptor }

  pool.reclaim(edit tree)
  if pool.free < count { fail :no_descriptor }
}
