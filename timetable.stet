// Reserves repeating turns for the devices on a bus, and edits the schedule while the controller is
// following it.
//
// An edit is written to the shared memory as part of a new version, which the controller ignores
// until it's published. So no frame sees half of an edit, however long the driver is held up, and
// no call here ever waits for the controller.
//
// This file has the public calls. A join, a change or a setting is planned in requests.stet, and
// carried out in switches.stet, with the time that placing.stet finds. The terms in the claims are
// defined in rules.stet.

pub module

import ./hardware { Controller, Cue, Level, Running, descriptor_words, no_end, no_handover }
import ./loads { Loads }
import ./memory { Memory }
import ./pool { Pool, Removal }
import ./slots { Slot, every_frame, level_of }
import ./tree { Contents, Descriptor, Tree }
import ./turns { Turn, total }
import ./versions { Versions }

part bookings, placing, refusals, requests, switches
part rules, proofs/bookings, proofs/edits, proofs/requests, proofs/timetable

// The proofs' record of the memory misses no store.
claim never uses Controller.store except [Memory.store]

// Nothing goes around the numbering of the versions.
claim never uses Controller.publish except [Versions.publish]

pub type Address = hardware.Address
pub type Endpoint = hardware.Endpoint
pub type FrameTime = hardware.FrameTime
pub type Period = hardware.Period
pub type Speed = hardware.Speed
pub type Transfer = hardware.Transfer
pub type Version = hardware.Version

pub type AddressCount = Int where 0 <= it <= 1 << 16

pub data Config {
  // The length of the frame list, which is also the longest period.
  frames: Period = 1024,
  // How much of each frame may be reserved, in nanoseconds. `set_budget` changes a timetable's.
  budget: FrameTime = 900_000,
  // Devices have the addresses below this.
  addresses: AddressCount = 128,
  // Each stream has one, or two while it's being replaced. A removed one is out of use for a while.
  descriptors: u32 = 256,
}

// The size of the memory that the driver and the controller share.
pub fn Config.memory_words(self) -> Size { @frames + descriptor_words * Int(@descriptors) }

// The period is in frames. A device's *setting* is all of its streams.
pub data Stream { transfer: Transfer, period: Int }

// The stream is visited in the frames whose number leaves `phase` when it's divided by `period`,
// once `version` has taken effect.
pub data Reservation { transfer: Transfer, period: Period, phase: Size, version: Version }

fn Reservation.slot(self) -> Slot { Slot { period: @period, phase: @phase } }

// A setting's reservations, in the order of its streams, and the version that switches to them. The
// reservation of a stream that was kept has its earlier version.
pub data Grant { reservations: List<Reservation>, version: Version }

// A copy would hand out the same descriptors and the same time again.
pub unique type Timetable {
  pub readonly config: Config,
  devices: List<Device>,
  loads: Loads,
  tree: Tree,
  pool: Pool,
  versions: Versions = Versions.new(),
  // The turns that the latest switch placed. It's a field so that its memory is reused, and because
  // `is_fair_to_switch` judges a `:too_full` by the turns that the refusal leaves here.
  placed: List<Turn> = [],
}
  claim @devices.size == @config.addresses and @loads.frames == @config.frames
  // The loads are just what the devices have reserved, so no time is lost or given out twice.
  claim every frame in 0..@config.frames { @loads.time_in(frame) == time_reserved(@devices, frame) }
  // No frame is reserved beyond its budget.
  claim every frame in 0..@config.frames { time_reserved(@devices, frame) <= @config.budget }
  // A budget stays in force until the next is set.
  claim every method except [set_budget] { @config == old @config }
  // A device keeps its speed and its hubs for as long as it has streams.
  claim every method { @keeps_routes_of(old self) }
  // The links are right, each device's descriptors are linked, and no free descriptor is.
  claim @tree.frames == @config.frames and @tree.is_sound() and @pool.agrees_with(@tree)
  claim every address, device in @devices {
    device.is_in(@tree, address, @versions.latest, @versions.started)
  }
  // Any other descriptor that's linked is retired, and has ended or handed over.
  claim every each: Descriptor {
    @tree.home(each) is none or is_held(@devices, each) or @pool.removal_of(each) is not none
  }
  claim every each: Descriptor {
    if @pool.removal_of(each) is some(removal) {
      not is_held(@devices, each)
        and removal.until <= @versions.latest
        and @tree.contents(each).is_over(removal.until, @versions.started)
    }
  }
  // The edits that are listed as waiting are just the devices' waiting switches.
  claim every address, device in @devices {
    if device.waiting is some(switch) {
      @versions.waiter(switch.cue) is some(waiter) and waiter == address
    }
  }
  claim every cue: Cue {
    if @versions.waiter(cue) is some(address) { awaited(@devices, address) == cue }
  }
  // No descriptor is lost, or reused within the controller's reach.
  claim @pool.size() + @devices.sum(descriptors_held) == @config.descriptors
  claim every method {
    @spares_descriptors_of(old self) and @pool.has_noted_frame(old @pool)
  }
  claim every method {
    before Tree.unlink(_, _, _) { Controller.frame never called }
  }
  // A version is whole before it's published.
  claim every method {
    before Controller.store(_, _) { Controller.publish never called }
  }
  // No descriptor is made to begin, end or hand over at a published version, even for a moment.
  claim every method {
    before Controller.store(at, word) {
      not (old @tree).is_backdated(at, word, old @versions.latest + 1)
    }
  }
  // No call alters a version that the controller may still run, or stops the controller.
  claim every method { @keeps_versions_of(old self) }
  claim every method {
    Controller.stop never called and Controller.start never called
  }
  claim every method { @versions.has_only_learned(old @versions) }

// Restarts the controller with an empty schedule.
pub fn Timetable.new(config: Config = Config {}) -> Timetable uses hardware.Controller {
  // The memory is only written while the controller is stopped, and it starts on an empty list.
  claim before Controller.store(_, word) {
    Controller.stop called and Controller.start never called and word == hardware.end_of_list
  }

  claim before Controller.start(frames) {
    every frame in 0..frames { Controller.store(frame, _) called }
  }

  claim before Controller.stop() { Controller.start never called }
  claim Controller.start(config.frames) called and Controller.start.calls.size == 1
  claim result.config == config and every address: Address { not result.has_streams(address) }

  Controller.stop()
  tree = Tree.new(config.frames, config.descriptors)
  Controller.start(config.frames)

  devices = List.filled(config.addresses, Device {})
  proof empty_devices_take_no_time(devices)
  Timetable {
    config,
    devices,
    loads: Loads.new(config.frames),
    tree,
    pool: Pool.new(config.descriptors),
  }
}

// Admits the device at the transfer's address with one stream, in the phase whose busiest frame is
// lightest. Its turns start with the next frame.
pub fn Timetable.join(edit self, transfer: Transfer, period: Int) -> Reservation fails Refusal
    uses hardware.Controller {
  claim if succeeds {
    @has_granted(result, transfer, period)
      and @keeps_other_streams_of(old self, transfer)
      and @has_published(old self, 0)
      and not (old self).has_streams(transfer.address)
  } else {
    Controller.publish never called and @versions.latest == old @versions.latest
  }

  claim every address: Address {
    (succeeds and address == transfer.address) or @keeps_device_of(old self, address)
  }

  claim @has_caught_up(old self) and @versions.keeps_edits_of(old @versions, none)

  claim if fails refusal {
    refusal is not (:not_joined | :bad_route | :change_waiting)
      and @is_fair(refusal, transfer, period)
  }

  claim if succeeds { @is_lightest(transfer.address, result.slot()) }

  @finish_switches()
  @check_address(transfer.address)
  if @devices[transfer.address].has_joined() { fail :already_joined }

  request = Request { transfer, period: @checked_period(period), replaced: none }
  spec earlier = self
  proof new_device_is_empty(earlier, transfer.address, no_endpoints)
  @switch(transfer.address, kept: no_endpoints, requests: [request])
  proof lightest_stays(earlier, self, transfer.address)
  @granted(transfer)
}

// Replaces the stream at the transfer's address and endpoint, and keeps the device's others. Its
// own old time counts as free. If the change is refused, the old reservation goes on as it was.
// The transfer has to have the speed and the hubs that the device was admitted with.
//
// The change takes effect at a frame where an old period ends and a new one begins, so each period
// has exactly one visit. Until then it's waiting: the stream holds the longer of its two turns in
// each frame, and the device can't change again. It stays in step with its old phase if there's
// room.
pub fn Timetable.change(edit self, transfer: Transfer, period: Int) -> Reservation fails Refusal
    uses hardware.Controller {
  claim if succeeds {
    @has_granted(result, transfer, period)
      and @keeps_other_streams_of(old self, transfer)
      and (old self).reservation(transfer.address, transfer.endpoint) is some(previous)
      and @has_published(old self, level_of(max(previous.period, result.period)))
      and @has_switched(old self, transfer.address)
  } else {
    Controller.publish never called and @versions.latest == old @versions.latest
  }

  claim every address: Address {
    (succeeds and address == transfer.address) or @keeps_device_of(old self, address)
  }

  claim @has_caught_up(old self) and @versions.keeps_edits_of(old @versions, none)

  claim if fails refusal {
    refusal is not :already_joined and @is_fair(refusal, transfer, period)
  }

  claim (fails :bad_route)
    == ((old self).reservation(transfer.address, transfer.endpoint) is some(previous)
      and @config.allows(period)
      and not is_same_route(transfer, previous.transfer))

  @finish_switches()
  @check_address(transfer.address)
  previous = @reservation(transfer.address, transfer.endpoint) else fail :not_joined
  request = Request { transfer, period: @checked_period(period), replaced: previous.slot() }

  var kept = all_endpoints
  kept[transfer.endpoint] = false
  proof old_stream_decides_route(@devices[transfer.address], request)
  @switch(transfer.address, kept, [request])
  @granted(transfer)
}

// Gives a new or joined device its whole setting. A stream that matches its endpoint's latest grant
// is kept as it is. The others are placed one at a time, as a change or a join would place them,
// and the old time of those that are replaced or left out counts as free. If the setting is
// refused, all of the old one goes on as it was. Its streams all have to have the same speed and
// hubs, which for a joined device are those that it was admitted with.
//
// It all takes effect in one frame, which is a multiple of the old and new periods of each replaced
// stream. Until then it's waiting, as a change is, and the device holds the larger of its two
// totals in each frame.
pub fn Timetable.configure(edit self, streams: [Stream]) -> Grant fails Refusal
    uses hardware.Controller {
  claim if succeeds {
    is_setting(streams)
      and @has_configured(old self, streams, result)
      and @has_switched(old self, streams[0].transfer.address)
      and @has_published(old self, @versions.edit_of(result.version).cue.level)
  } else {
    Controller.publish never called and @versions.latest == old @versions.latest
  }

  claim every other: Address {
    (succeeds and streams.first()?.transfer.address == other) or @keeps_device_of(old self, other)
  }

  claim @has_caught_up(old self) and @versions.keeps_edits_of(old @versions, none)
  claim if fails refusal { @is_fair_to_setting(refusal, streams) }

  @finish_switches()
  address = address_of(streams) else fail :bad_setting
  @check_address(address)
  (kept, requests) = @differences(streams)
  spec earlier = self
  proof requests_decide_route(earlier, streams, kept, requests)
  @switch(address, kept, requests)
  grant = Grant {
    reservations: streams.map(each => @granted(each.transfer)),
    version: @versions.latest,
  }

  proof setting_is_granted(old self, earlier, self, streams, kept, requests, grant)
  grant
}

// Ends all of a device's streams in one frame, and cancels its waiting change or setting. Its time
// and its address can be given to another at once. The controller may go on visiting it until the
// version that's returned has taken effect, so keep its buffers until then.
pub fn Timetable.leave(edit self, address: Address) -> Version fails Refusal
    uses hardware.Controller {
  claim succeeds == (old self).has_streams(address)
  claim Controller.publish.calls.size == if succeeds { 1 } else { 0 }
  claim if succeeds { result == @versions.latest and @has_published(old self, 0) }
  claim not @has_streams(address) and awaited(@devices, address) is none
  claim every other: Address { other == address or @keeps_device_of(old self, other) }
  claim @has_caught_up(old self)

  // It cancels no switch but the device's own, and not one that's known to have taken effect.
  claim @versions.keeps_edits_of(old @versions, @unless_started(awaited(old @devices, address)))

  @finish_switches()
  @check_address(address)
  if not @devices[address].has_joined() { fail :not_joined }

  spec earlier = self
  proof device_can_retire(earlier, address)
  if @devices[address].waiting.take() is some(switch) {
    @loads.subtract_all(switch.old_time)
    retire(edit @pool, edit @tree, switch.outgoing, @versions.next())
    @versions.cancel(switch.cue)
    @devices[address].steady += switch.incoming
  }

  prove identical(@devices[address].steady, earlier.devices[address].new_setting())
  release_time(edit @loads, @devices[address].steady)
  prove every frame in 0..@config.frames {
    @config.budget - @loads.time_in(frame) == earlier.time_for(address, frame)
  }

  retire(edit @pool, edit @tree, @devices[address].steady, @versions.next())
  @devices[address].steady.clear()
  prove has_only_ended(earlier, @tree, @versions.latest + 1)
  proof totals_follow_edit(earlier.devices, address, @devices)
  proof leaving_is_sound(earlier, address, @devices[address], @tree, @pool)
  @versions.publish()
}

// Sets how much of each frame may be reserved, in nanoseconds, from the next frame on. Nobody is
// moved or dropped, so it's refused if any frame holds more than that.
//
// A device whose change or setting is waiting still runs its old one, so it counts for the larger
// of its two totals in each frame.
pub fn Timetable.set_budget(edit self, budget: FrameTime) fails Refusal uses hardware.Controller {
  claim succeeds == every frame in 0..@config.frames { time_reserved(@devices, frame) <= budget }
  claim if budget >= old @config.budget { succeeds }
  claim @config == if succeeds { Config { ..old @config, budget } } else { old @config }
  claim if fails refusal {
    refusal is :over_budget(overload)
      and is_overload(overload, budget, @config.frames, frame => time_reserved(@devices, frame))
  }

  // It disturbs nobody, whether it's granted or refused.
  claim Controller.store never called and Controller.publish never called
  claim @versions.latest == old @versions.latest and @pool.free == old @pool.free
  claim @has_only_finished(old self)
  claim @has_caught_up(old self) and @versions.keeps_edits_of(old @versions, none)

  @finish_switches()
  if @loads.busiest() > budget { fail :over_budget(overload_of(@loads, budget)) }
  @config.budget = budget
}

// Frees the old time of the changes and settings that have taken effect, unlinks removed
// descriptors, and frees those that the controller can no longer reach. Call it about once a frame.
// A request that needs a descriptor does all that too.
pub fn Timetable.reclaim(edit self) uses hardware.Controller {
  claim @has_only_finished(old self) and Controller.publish never called
  claim @has_caught_up(old self) and @versions.keeps_edits_of(old @versions, none)

  @finish_switches()
  spec earlier = self
  @pool.reclaim(edit @tree)
  proof reclaiming_is_sound(earlier, @tree, @pool)
}

pub fn Timetable.free_descriptors(self) -> Size { @pool.free }

// The longest period that's no longer than the interval a device asks for, in frames. It's none if
// the interval is less than one.
pub fn Timetable.period_for(self, interval: Int) -> Period? {
  claim (result is none) == (interval < 1)
  claim if result is some(period) { period <= min(interval, @config.frames) < 2 * period }

  if interval < 1 { return none }
  Period(1 << (u32(min(interval, @config.frames)).bit_width() - 1))
}

// The latest that the device was granted at this endpoint, even if it's still waiting.
pub fn Timetable.reservation(self, address: Address, endpoint: Endpoint = 0) -> Reservation? {
  (try @devices.get(address)).latest(endpoint)?.reservation
}

// The time that's reserved in each frame of the frame list, in nanoseconds. A change or a setting
// counts as waiting until a request or `reclaim` finds that it has taken effect.
pub fn Timetable.frame_times(self) -> List<Int> {
  claim result.size == @config.frames
  claim every frame, time in result { time == time_reserved(@devices, frame) }

  @loads.by_frame().map(time => Int(time))
}

// Whether the controller has started on the edit that made this version. Edits can overtake each
// other, so it says nothing of earlier versions. A cancelled edit goes by its device's leave.
pub fn Timetable.has_taken_effect(self, version: Version) -> Bool uses hardware.Controller {
  claim @versions.is_true_answer(version, result) and Controller.running_version called

  @versions.has_taken_effect(version)
}

fn Timetable.granted(self, transfer: Transfer) -> Reservation {
  @reservation(transfer.address, transfer.endpoint) else panic("the stream has just been granted")
}
