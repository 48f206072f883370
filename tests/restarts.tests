// A restart runs the same simulated flash with a new kernel.
import random
import runtime
import sim
import stackless { Limits, Operation, Outcome, StepTable }
import tasks
import ./helpers { Trail }
import ./rig { Ending, Rig, erased, quick_steps }

const limits = Limits { commands: 4, records: 4, buffers: 8, buffer_size: 4, channels: 8, locks: 4 }

test "a restart drops a program that the flash hasn't finished, and keeps one that it has" {
  (time, first_page) = each((100us, erased), (599us, erased), (600us, 11))
  var rig = Rig.new(StepTable.new(), Trail(), limits, quick_steps)
  rig.submit_transfer(0, :program, page: 1, byte: 11)
  _ = rig.restart(at: time)
  rig.submit_transfer(0, :program, page: 2, byte: 22)
  expect rig.run() == [(0, :succeeded, time + 600us)]
  expect rig.read(1) == first_page and rig.read(2) == 22
}

test "running the old kernel again panics, and says why" {
  sim.allow_panics(1)
  channel = each(u16(0), 1)
  message: Text = tasks.isolated(() => {
    var rig = Rig.new(StepTable.new(), Trail(), limits, quick_steps)
    rig.submit_transfer(0, :program, page: 1, byte: 11)
    earlier = rig.restart(at: 100us)
    rig.submit_transfer(0, :program, page: 2, byte: 22, channel)
    _ = rig.run(until: 200us)
    rig.kernel = earlier
    "{rig.run()}"
  }) catch tasks.StopReport(_) {
    runtime.last_stop()?.message else ""
  }

  expect message.contains("the kernel doesn't have the transfer that's due")
}

test "a restart drops an erase, and doesn't wait for it" {
  var rig = Rig.new(StepTable.new(), Trail(), limits, quick_steps)
  rig.submit_transfer(0, :program, page: 1, byte: 11)
  _ = rig.run(until: 600us)
  rig.submit_transfer(1, :erase, page: 1)
  _ = rig.restart(at: 1000us)
  expect rig.run() == [] and rig.flash.now == 1000us
  expect rig.run(until: 5000us) == [] and rig.read(1) == 11
}

test "a transfer that's dropped uses up no planned failure" {
  var rig = Rig.new(StepTable.new(), Trail(), limits, quick_steps)
  rig.flash.fail_next(channel: 0, page: 1)
  rig.submit_transfer(0, :program, page: 1)
  _ = rig.restart(at: 100us)
  rig.submit_transfer(0, :program, page: 1)
  expect rig.run() == [(0, :failed, 700us)]
  rig.submit_transfer(0, :program, page: 1)
  expect rig.run() == [(0, :succeeded, 1300us)]
}

test "a restart drops a transfer on each of the most channels that there can be" {
  largest = Limits { ..limits, commands: 0xffff, records: 0xffff, channels: 0xffff }
  var rig = Rig.new(StepTable.new(), Trail(), largest, quick_steps)
  for id in 0..0xffff { rig.submit_transfer(id, :erase, page: 0, channel: u16(id)) }
  _ = rig.restart(at: 100us)
  for id in 0..0xffff { rig.submit_transfer(id, :erase, page: 0, channel: u16(id)) }
  expect rig.run() == List.filled_by(0xffff, id => (Int(id), Outcome.succeeded, 3100us))
}

data Order { id: Int, operation: Operation, channel: u16, page: u32, byte: u8, ends: Duration }

// The flash as README.md describes it. `orders` are the commands in flight.
type Model {
  orders: List<Order> = [],
  pages: Map<(u16, u32), u8> = Map(),
  failing: Set<(u16, u32)> = Set(),
}

table time_of(operation: Operation) -> Duration {
  :read    => 60us
  :program => 600us
  :erase   => 3ms
}

// Returns whether the transfer succeeds. All of a channel's pages are in one block.
fn Model.perform(edit self, order: Order) -> Bool {
  address = (order.channel, order.page)
  if @failing.swap_remove(address) { return false }
  match order.operation {
    :read => {}
    :program if @pages.has(address) => return false
    :program => @pages[address] = order.byte
    :erase => @pages.retain((other, _) => other.0 != order.channel)
  }

  true
}

// A transfer that ends just as a run does is finished, but its command completes in the next run.
fn Model.run(edit self, from: Duration, until: Duration, edit endings: List<Ending>) {
  for order in @orders.sorted_by(each => (each.ends, each.channel)) {
    if from < order.ends <= until {
      endings.push((order.id, if @perform(order) { :succeeded } else { :failed }, order.ends))
    }
  }

  @orders.retain(order => order.ends >= until)
}

test "with restarts at any times, the flash has just what its finished transfers left" (seed: u32) {
  var rng = random.stream(seed, 0), model = Model {}
  var rig = Rig.new(StepTable.new(), Trail(), limits, quick_steps)
  for _ in 0..20 {
    var expected = List<Ending>(), endings = List<Ending>()
    for _ in 0..rng.below(12) {
      now = rig.flash.now
      id = rng.below(limits.commands)
      (channel, page) = (u16(rng.below(2)), u32(rng.below(4)))
      if rng.chance(0.1) {
        rig.flash.fail_next(channel, page)
        model.failing.add((channel, page))
      }

      if not model.orders.any(order => order.id == id) {
        operation = [Operation.read, :program, :program, :erase][rng.below(4)]
        byte = u8(rng.below(erased))
        starts = model.orders.last_where(order => order.channel == channel)?.ends else now
        ends = starts + time_of(operation)
        rig.submit_transfer(id, operation, page, byte, channel)
        model.orders.push(Order { id, operation, channel, page, byte, ends })
      }

      until = now + [1us, 59us, 60us, 599us, 600us, 3ms][rng.below(6)]
      endings += rig.run(until)
      model.run(from: now, until, edit expected)
    }

    expect endings == expected.filter(((_, _, time)) => time < rig.flash.now)
    _ = rig.restart(at: rig.flash.now)
    model.orders.clear()
  }

  for channel in u16(0)..2 {
    for page in u32(0)..4 {
      rig.flash.fail_next(channel, page, times: 0)
      expect rig.read(page, channel) == (model.pages.get((channel, page)) else erased)
    }
  }
}
