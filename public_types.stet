// The types that pass between the scheduler and a kernel's user, and their messages. Users get them
// from stackless.stet.

import ./records { Operation, Saved }

// All of a kernel's memory is allocated from these when it's made. Records refer to each other by
// 16-bit numbers, which is what keeps them small.
pub data Limits {
  // Commands have the ids from 0 up to this.
  commands: u16,
  records: u16,
  buffers: u16 = 0,
  buffer_size: u32 = 4096,
  channels: u16 = 0,
  // Locks have the numbers from 0 up to this.
  locks: u16 = 0,
}

// Why a command wasn't admitted. Only `no_room` is worth retrying as it is.
pub type Refusal = no_such_routine | no_such_id | id_in_use | too_large | no_room

Refusal is Shown {
  fn text(self) -> Text {
    match self {
      :no_such_routine => "the command's routine isn't from this kernel's table"
      :no_such_id => "the command's id isn't below Limits.commands"
      :id_in_use => "a command with that id is still in flight"
      :too_large => "the command and its children need more than Limits.records"
      :no_room => "too few records are unreserved just now"
    }
  }
}

// A rule of the kernel that a step broke. It stops that step's command, and no other.
pub type Fault =
  | no_such_step
  | no_such_routine
  | too_many_children
  | not_joined
  | no_buffer
  | second_buffer
  | buffer_is_shared
  | no_such_channel
  | buffer_is_busy
  | no_such_lock
  | out_of_order
  | cannot_release_lock
  | second_upgrade

Fault is Shown {
  fn text(self) -> Text {
    match self {
      :no_such_step => "a step went to a position outside its routine"
      :no_such_routine => "a step spawned a routine that isn't from its kernel's table"
      :too_many_children => "a step spawned more children than its task declared"
      :not_joined => "a step spawned children and didn't join them"
      :no_buffer => "a step needed a buffer, and its task has none"
      :second_buffer => "a step asked for a buffer, and its task has one already"
      :buffer_is_shared => "a step released a buffer that its parent or its children share"
      :no_such_channel => "a step named a channel that isn't below Limits.channels"
      :buffer_is_busy => "a step used a buffer that's busy with another task's read or program"
      :no_such_lock => "a step named a lock that isn't below Limits.locks"
      :out_of_order => "a step asked for a lock out of order"
      :cannot_release_lock =>
        "a step released a lock, and its task has none of its own or has spawned"
      :second_upgrade => "a step asked to upgrade a lock that another task is waiting to upgrade"
    }
  }
}

pub type Outcome = succeeded | failed | aborted | faulted(Fault)

// `saved` has the values that the command's first task ended with.
pub data Completion { command: u16, outcome: Outcome, saved: Saved }

// Work for the hardware. An erase has no buffer.
pub data Transfer { operation: Operation, channel: u16, page: u32, buffer: u16?, command: u16 }

// The hardware reported the end of a transfer on a channel that had none.
pub data NoTransfer { channel: Int }

NoTransfer is Shown {
  fn text(self) -> Text { "channel {@channel} has no transfer in progress" }
}
