// The reasons for refusing a request, with their lists of frames and their texts.

part of timetable

pub type Refusal =
  | too_full(Shortage)
  | no_descriptor
  | bad_period
  | bad_address
  | already_joined
  | not_joined
  | change_waiting
  | bad_setting
  | over_budget(Overload)
  | bad_route

// `free` is what's left of the frame's budget, in nanoseconds.
pub data FullFrame { frame: Size, free: Int }

// The stream at `endpoint` found no room. `frames` has every frame of the frame list that had less
// than `needed` nanoseconds free when it was tried, in order.
pub data Shortage { endpoint: Endpoint = 0, needed: Int, frames: List<FullFrame> }

// `total` is the time that's reserved in the frame, in nanoseconds.
pub data BusyFrame { frame: Size, total: Int }

// A budget was too low. `needed` is the busiest frame's total, and `frames` has every frame of the
// frame list that's over that budget, in order.
pub data Overload { needed: Int, frames: List<BusyFrame> }

fn shortage_of(loads: Loads, budget: FrameTime, endpoint: Endpoint, needed: Int) -> Shortage {
  claim result.endpoint == endpoint
    and result.needed == needed
    and names_full_frames(result.frames, needed, loads.frames, each => budget - loads.time_in(each))

  var frames = List<FullFrame>()
  frames.reserve(loads.frames)
  for frame, reserved in loads.by_frame() {
    free = budget - Int(reserved)
    if free < needed { frames.push(FullFrame { frame, free }) }
  }

  Shortage { endpoint, needed, frames }
}

fn overload_of(loads: Loads, budget: FrameTime) -> Overload {
  claim is_overload(result, budget, loads.frames, frame => loads.time_in(frame))

  var frames = List<BusyFrame>()
  for frame, reserved in loads.by_frame() {
    if reserved > budget { frames.push(BusyFrame { frame, total: reserved }) }
  }

  Overload { needed: loads.busiest(), frames }
}

Refusal is Shown {
  fn text(self) -> Text {
    match self {
      :too_full(shortage) => shortage.summary()
      :no_descriptor => "too few descriptors are free: each added or replaced stream needs one"
      :bad_period => "the period isn't a power of two from 1 to Config.frames"
      :bad_address => "the address isn't below Config.addresses"
      :already_joined => "a device with that address has already joined"
      :not_joined => "the device hasn't joined, or has no stream at that endpoint"
      :change_waiting => "the device's last change hasn't taken effect yet"
      :bad_setting => "the setting has no streams, more than one address, or an endpoint twice"
      :over_budget(overload) => overload.summary()
      :bad_route => "a device has one speed and one count of hubs until it leaves"
    }
  }
}

fn Shortage.summary(self) -> Text {
  stream = if @endpoint == 0 { "" } else { "endpoint {@endpoint}: " }
  frames = describe_frames(@frames, each => each.frame)
  "{stream}a turn takes {@needed.with_commas()} ns, and {frames}"
}

fn Overload.summary(self) -> Text {
  "the bus needs {@needed.with_commas()} ns, and {describe_frames(@frames, each => each.frame)}"
}

// Names the first few frames, and counts the rest.
fn describe_frames<T>(frames: [T], number_of: fn(T) -> Size) -> Text {
  named = frames.first_items(8)
  numbers = named.map(each => "{number_of(each)}").join(", ")
  rest = if frames.size > named.size { " and {frames.size - named.size} more" } else { "" }
  "these frames are too full: {numbers}{rest}"
}
