// Simulated NAND flash, with a clock of its own, to run a kernel's firmware on.
//
// It has whatever channels the kernel has, and a page is the size of one of the kernel's buffers.
// An erased page reads as 0xff, and programming a page fails unless it's erased.

pub module

import ./stackless { Completion, Kernel, Operation, Transfer }

pub data Options {
  // A transfer past the last page fails.
  pages_per_channel: u32 = 1 << 16,
  pages_per_block: u32 = 256,
  read_time: Duration = 60us,
  program_time: Duration = 600us,
  erase_time: Duration = 3ms,
  // Steps take time too, so one that polls doesn't keep the hardware from finishing.
  dispatches_per_microsecond: u32 = 20,
}
  where pages_per_block > 0
    and dispatches_per_microsecond > 0
    and min(read_time, min(program_time, erase_time)) >= 0s

fn Options.time_of(self, operation: Operation) -> Duration {
  match operation {
    :read => @read_time
    :program => @program_time
    :erase => @erase_time
  }
}

// A channel, and a page on it.
type Address = (u16, u32)

type Busy { transfer: Transfer, until: Duration }

fn ends_first(a: Busy, b: Busy) -> Bool {
  (a.until, a.transfer.channel) < (b.until, b.transfer.channel)
}

pub type Flash {
  options: Options,
  // The simulated time since the flash was made.
  pub readonly now: Duration = 0s,
  dispatches_since_tick: u32 = 0,
  busy: Heap<Busy> = Heap(),
  // This has only the pages that are programmed.
  pages: Map<Address, List<u8>> = Map(),
  failures_left: Map<Address, Size> = Map(),
}
  // Only `perform` gives a page bytes. The other two are its callers.
  claim every method except [perform, finish_due, run] {
    every address, bytes in @pages { (old @pages).get(address) == bytes }
  }

pub fn Flash.new(options: Options = Options {}) -> Flash { Flash { options } }

// Makes the next transfers that name this page fail. A transfer that fails changes nothing.
pub fn Flash.fail_next(edit self, channel: u16, page: u32, times: Size = 1) {
  @failures_left[(channel, page)] = times
}

// Runs the firmware until a command completes, and returns its completion. It returns none once the
// clock reaches `until`, or without one, once there's nothing left to do. It aborts a command as
// soon as it faults. Leave the kernel's dispatches and transfers to it.
//
// A run with a new kernel is a restart, which drops the transfers that haven't finished. The old
// kernel can't be resumed: a run panics if its kernel doesn't have a transfer that comes due.
pub fn Flash.run<Firmware>(
  edit self,
  edit kernel: Kernel<Firmware>,
  edit firmware: Firmware,
  until: Duration? = none,
) -> Completion? {
  if @is_restart(kernel) { @busy.clear() }
  loop {
    @finish_due(edit kernel)
    if until is some(limit) and @now >= limit { return none }

    match kernel.dispatch(edit firmware) {
      :idle => @now = try @next_stop(until)
      :ran => @count_dispatch()
      :start(transfer) => {
        @count_dispatch()
        @start(transfer)
      }
      :completed(completion) => {
        @count_dispatch()
        return completion
      }
      :faulted(command, _) => {
        @count_dispatch()
        _ = kernel.abort(command)
      }
    }
  }
}

// The flash has transfers in progress, and the kernel has none. One of the flash's own channels is
// tried first, so that an ordinary run doesn't search them all.
fn Flash.is_restart<Firmware>(self, kernel: Kernel<Firmware>) -> Bool {
  first = @busy.peek() else return false
  kernel.transfer_in_progress(first.transfer.channel) is none and not kernel.has_transfers()
}

// The time that an idle processor sleeps until.
fn Flash.next_stop(self, until: Duration?) -> Duration? {
  first = @busy.peek() else return until
  min(first.until, until else first.until)
}

fn Flash.count_dispatch(edit self) {
  @dispatches_since_tick += 1
  if @dispatches_since_tick < @options.dispatches_per_microsecond { return }
  @dispatches_since_tick = 0
  @now += 1us
}

fn Flash.start(edit self, transfer: Transfer) {
  @busy.push(Busy { transfer, until: @now + @options.time_of(transfer.operation) }, ends_first)
}

fn Flash.finish_due<Firmware>(edit self, edit kernel: Kernel<Firmware>) {
  while @busy.peek() is some(first) and first.until <= @now {
    transfer = first.transfer
    if kernel.transfer_in_progress(transfer.channel) != transfer {
      panic("the kernel doesn't have the transfer that's due, as when it's resumed after a restart")
    }

    @busy.pop(ends_first)
    is_ok = @perform(edit kernel, transfer)
    next = kernel.finish_transfer(transfer.channel, is_ok) catch _ {
      panic("a transfer that's in progress can be finished")
    }

    if next is some(waiting) { @start(waiting) }
  }
}

spec fn is_programming<Firmware>(kernel: Kernel<Firmware>, address: Address, bytes: [u8]) -> Bool {
  (channel, page) = address
  kernel.transfer_in_progress(channel) is some(transfer)
    and transfer.operation is :program
    and transfer.page == page
    and kernel.transfer_bytes(channel) == bytes
}

// Bytes move at the very end of a transfer, which is when a buffer that was freed early does the
// most damage. Returns whether the transfer succeeded.
fn Flash.perform<Firmware>(edit self, edit kernel: Kernel<Firmware>, transfer: Transfer) -> Bool {
  proved require kernel.transfer_in_progress(transfer.channel) == transfer

  // A page only gets bytes that the kernel was programming to it, whichever kernel that is.
  claim every page, stored in @pages {
    (old @pages).get(page) == stored or is_programming(old kernel, page, stored)
  }

  address = (transfer.channel, transfer.page)
  if transfer.page >= @options.pages_per_channel { return false }
  if edit @failures_left.get(address) is some(times) and times > 0 {
    times -= 1
    return false
  }

  if transfer.operation is :erase {
    @erase_block(transfer.channel, transfer.page)
    return true
  }

  edit bytes =
    kernel.transfer_bytes(transfer.channel) else panic("a read or a program has a buffer")
  if transfer.operation is :read {
    if @pages.get(address) is some(stored) { bytes.copy_from(stored) } else { bytes.fill(0xff) }
    return true
  }

  if @pages.has(address) { return false }
  @pages[address] = copy bytes
  true
}

fn Flash.erase_block(edit self, channel: u16, page: u32) {
  first = Int(page - page % @options.pages_per_block)

  // The last block is short if the pages don't divide evenly.
  for erased in first..min(first + @options.pages_per_block, @options.pages_per_channel) {
    _ = @pages.swap_remove((channel, u32(erased)))
  }
}
