// Counts the reads and programs that use each buffer, whether they're in line or on the hardware.

import ./records { Operation }

// Only programs share a buffer, so all of a buffer's transfers have the same operation.
type Use { transfers: u16 = 0, operation: Operation = :read }

internal type BusyBuffers { uses: List<Use> }

internal fn BusyBuffers.new(buffers: u16) -> BusyBuffers {
  BusyBuffers { uses: List.filled(buffers, Use {}) }
}

internal fn BusyBuffers.has(self, buffer: u16) -> Bool { @uses[buffer].transfers > 0 }

internal fn BusyBuffers.allows(self, buffer: u16, operation: Operation) -> Bool {
  not @has(buffer) or (operation is :program and @uses[buffer].operation is :program)
}

internal fn BusyBuffers.add(edit self, buffer: u16, operation: Operation) {
  edit use = @uses[buffer]
  use.transfers += 1
  use.operation = operation
}

internal fn BusyBuffers.remove(edit self, buffer: u16) { @uses[buffer].transfers -= 1 }
