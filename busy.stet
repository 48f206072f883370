// Counts the reads and programs that use each buffer, whether they're in line or on the hardware.

import ./records { Operation, no_task }

// Only programs share a buffer, so all of a buffer's transfers have the same operation.
type Use { transfers: u16 = 0, operation: Operation = :read }

// A task lends its buffer to the read or the program that it asks for.
internal spec data Loan { buffer: u16, operation: Operation }

// There's a use for each buffer, and a place for each task's loan.
internal type BusyBuffers {
  internal readonly uses: List<Use>,
  internal readonly loans: ProofOnly<List<Loan?>>,
}
  claim 1 <= @loans.size <= 0x1_0000, @loans[no_task] is none
  claim are_counted(@uses, @loans)
  claim every each in @loans {
    if each is some(loan) { @uses.get(loan.buffer)?.operation == loan.operation }
  }
  claim every use in @uses { use.transfers <= 1 or use.operation is :program }

spec fn are_counted(uses: [Use], loans: [Loan?]) -> Bool {
  opaque

  every buffer, use in uses { use.transfers == loans.count(loan => loan?.buffer == buffer) }
}

internal fn BusyBuffers.new(buffers: u16, tasks: u16) -> BusyBuffers {
  BusyBuffers {
    uses: List.filled(buffers, Use {}),
    loans: proof_only(range_list(0, tasks + 1).map(_ => none)),
  }
}

internal fn BusyBuffers.has(self, buffer: u16) -> Bool {
  proved require buffer < @uses.size
  claim result == any loan in @loans { loan?.buffer == buffer }

  @uses[buffer].transfers > 0
}

internal fn BusyBuffers.allows(self, buffer: u16, operation: Operation) -> Bool {
  proved require buffer < @uses.size

  not @has(buffer) or (operation is :program and @uses[buffer].operation is :program)
}

internal fn BusyBuffers.add(edit self, task: u16, buffer: u16, operation: Operation) {
  proved require no_task < task < @loans.size, @loans[task] is none
  proved require buffer < @uses.size, @allows(buffer, operation)
  claim never panics

  edit use = @uses[buffer]
  use.transfers += 1
  use.operation = operation
  @loans = proof_only(@loans.with_item_at(task, Loan { buffer, operation }))
}

internal fn BusyBuffers.remove(edit self, task: u16, buffer: u16) {
  proved require task < @loans.size, @loans[task]?.buffer == buffer
  claim never panics

  @uses[buffer].transfers -= 1
  @loans = proof_only(@loans.with_item_at(task, none))
}

internal proof fn sole_reader(busy: BusyBuffers, reader: Int, buffer: u16) {
  require 0 <= reader < busy.loans.size, busy.loans[reader] == Loan { buffer, operation: :read }
  claim every task, loan in busy.loans { task == reader or loan?.buffer != buffer }
}
