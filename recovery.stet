// Tracks which states a remote device could be in after lost commands or missed observations.

pub module

import ./src/description
import ./src/device { Device }

pub type Description<S, C, R> = description.Description<S, C, R>
pub type DescriptionError<S, C, R> = description.DescriptionError<S, C, R>
pub type Drift<S> = description.Drift<S>
pub type Move<S, C, R> = description.Move<S, C, R>
pub type Unknown<S, C, R> = description.Unknown<S, C, R>

// What's known about one device. Copies of a tracker share its description, so they're cheap.
pub type Tracker<S: Key + Copy + Owned, C: Key + Copy + Owned, R: Key + Copy + Owned> {
  device: Frozen<Device<S, C, R>>,
  pub readonly possible: Set<S>,
}

// Starts with every state possible.
pub fn Tracker.new(described: Description<S, C, R>) -> Tracker<S, C, R>
    fails DescriptionError<S, C, R> {
  device = Device.new(described)
  Tracker { possible: device.states, device: Frozen.of(device) }
}

// Whether the command is one of the device's, and is allowed in every state that's possible.
pub fn Tracker.is_safe(self, command: C) -> Bool {
  @device.commands.has(command) and @possible.all(state => not @device.forbids(state, command))
}
