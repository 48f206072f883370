// Compares the simulated flash with a list of its pages, under any options.
import random
import stackless { Limits, Next, Operation, StepTable, Task }
import stackless/flash { Options }
import ./helpers { take_buffer }
import ./rig { Rig }

type Few = u8 where 1 <= it <= 6

// If it has `failures`, that many transfers of its page are told to fail, starting with this one.
data Order {
  operation: Operation = :read,
  channel: u16 = 0,
  page: u32 = 0,
  byte: u8 = 0,
  failures: Size? = none,
}

fn start(edit order: Order, edit task: Task) -> Next {
  task.buffer().fill(order.byte)
  match order.operation {
    :read => :read(order.channel, order.page)
    :program => :program(order.channel, order.page)
    :erase => :erase(order.channel, order.page)
  }
}

fn keep_byte(edit order: Order, edit task: Task) -> Next {
  order.byte = task.buffer()[0]
  :done
}

type Page { channel: u16, number: u32, byte: u8? = none, failures: Size = 0 }
type Model { options: Options, pages: List<Page> = [], busy_time: Duration = 0s }

// Returns whether the transfer succeeds, and what's then in its buffer.
fn Model.perform(edit self, order: Order) -> (Bool, u8) {
  Order { operation, channel, page, byte, failures } = order
  @busy_time += match operation {
    :read => @options.read_time
    :program => @options.program_time
    :erase => @options.erase_time
  }

  at = @pages.find_where(each => each.channel == channel and each.number == page) else @pages.size
  if at == @pages.size { @pages.push(Page { channel, number: page }) }
  if failures is some(times) { @pages[at].failures = times }
  if page >= @options.pages_per_channel { return (false, byte) }
  if @pages[at].failures > 0 {
    @pages[at].failures -= 1
    return (false, byte)
  }

  block_size = @options.pages_per_block
  match operation {
    :read => return (true, @pages[at].byte else 0xff)
    :program => {
      if @pages[at].byte is not none { return (false, byte) }
      @pages[at].byte = byte
    }
    :erase => for edit other in @pages {
      if other.channel == channel and other.number / block_size == page / block_size {
        other.byte = none
      }
    }
  }

  (true, byte)
}

// The orders name a channel's last six pages and the one past them, which may be the last u32.
test "the flash keeps its pages and its time as a plain model does" (
  seed: u32,
  block_size: Few,
  pace: Few,
  is_largest: Bool,
) {
  var rng = random.stream(seed, 0)
  options = Options {
    pages_per_channel: if is_largest { 0xffff_ffff } else { 6 },
    pages_per_block: block_size,
    read_time: rng.below(4) * 1us,
    program_time: rng.below(4) * 10us,
    erase_time: rng.below(4) * 100us,
    dispatches_per_microsecond: pace,
  }

  var table = StepTable<Order>.new(), model = Model { options }
  routine = table.routine([take_buffer, start, keep_byte])
  limits = Limits { commands: 1, records: 1, buffers: 1, buffer_size: 1, channels: 2 }
  var rig = Rig.new(table, Order {}, limits, options)
  for count in 1..=100 {
    order = Order {
      operation: Operation.all[rng.below(3)],
      channel: u16(rng.below(2)),
      page: options.pages_per_channel - u32(rng.below(7)),
      byte: u8(rng.below(256)),
      failures: if rng.chance(0.2) { Size(rng.below(3)) } else { none },
    }

    expected = model.perform(order)
    if order.failures is some(times) { rig.flash.fail_next(order.channel, order.page, times) }
    rig.firmware = order
    rig.kernel.submit(0, routine)
    (_, outcome, _) = rig.finish()
    expect (outcome is :succeeded, rig.firmware.byte) == expected

    // Each command takes three dispatches.
    expect rig.flash.now == model.busy_time + 3 * count / pace * 1us
  }
}
