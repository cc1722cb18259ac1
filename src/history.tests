// The proofs about a History only count if the program behaves like one. So this takes the real
// commands and a History through the same events, and compares their output and ledgers.
import server/scenarios {
  CommandResult, HostProcess, becomes_true, power_loss, set_disk_fault, start_command, wait,
}
import ./scenes { accept, cartons, numbers_in, saved_ledger, with_acme }
import ./shipments { Shipment }

type Few = Int where 1 <= it <= 9
type Truck = a | b

fn Truck.id(self) -> Id { Id(@name.upper_ascii()) }

type Event =
  | pack(Few)
  | count_out(Few)
  | idle
  | stop
  | kill
  | power_cut
  | fail_write
  | scan(Few)
  | load(Truck, Few)
  | unload(Truck)
  | close(Truck)
  | allow(Few)
  | correct(Few)

type Events = List<Event> where it.size <= 12

type Twin { history: History, issuer: HostProcess? = none }

// Two short ranges come first, so that most histories cross from one range to the next.
fn Twin.new() -> Twin {
  var history = History(8)
  accept(["customer sol --allowance 8"])
  for span in [
    Span { first: 30, end: 33 },
    Span { first: 33, end: 39 },
    Span { first: 40, end: 999 },
  ] {
    history.add_range(span)
    accept(["add sol {span.first} {span.end - 1}"])
  }

  Twin { history }
}

fn Twin.running_issuer(edit self) -> HostProcess {
  if @issuer is some(issuer) { return issuer }
  @history.recover()
  issuer = start_command("-d plant issue sol")
  @issuer = issuer
  issuer
}

// A block's size depends on timing, so the history takes that from the program.
fn Twin.renew(edit self) {
  size = saved_ledger("sol").reserved_count()
  @history.renew(Pace { cartons: size, packing: 100s, saving: 1s }, needed: none)
}

fn Twin.needs_block(self) -> Bool {
  not (@history.block is some(block) and @history.ledger.next_in(block) is not none)
}

fn Twin.pack(edit self) {
  issuer = @running_issuer()
  count = issuer.stdout().lines().size
  issuer.type_text("\n")
  expect becomes_true(5s, () => issuer.stdout().lines().size > count)
  [number] = numbers_in(issuer.stdout())[count..] else panic("one line gets one number")

  sent = copy @history.sent
  if @needs_block() { @renew() }
  @history.hand_out()
  expect @history.sent == sent + [number]
}

// A run with `-n` ends cleanly, so the sizes of its blocks leave no trace.
fn Twin.count_out(edit self, count: Few) {
  @apply(:kill)
  numbers = numbers_in(cartons("issue sol -n {count} --bulk").stdout)

  sent = copy @history.sent
  @history.recover()
  for done in 0..count {
    if @needs_block() { @history.renew(Pace { cartons: 9 }, needed: count - done) }
    @history.hand_out()
  }

  expect @history.sent == sent + numbers.map(number => Serial(number))
  @history.release()
  @history.crash()  // It holds nothing by now.
}

// Removes the oldest range and adds it again, with a new start unless another range is in the way.
fn Twin.correct(edit self, offset: Few) {
  wrong = @history.ledger.ranges.first_where(range => not range.is_removed)?.numbers
    else panic("each range is added again")
  expect cartons("remove sol {wrong.first} {wrong.end - 1}") == CommandResult {}
  @history.remove_range(wrong)
  for first in [wrong.first + offset - 3, wrong.first] {
    if first < wrong.end and cartons("add sol {first} {wrong.end - 1}").exit_code == 0 {
      return @history.add_range(Span { first, end: wrong.end })
    }
  }
}

fn Twin.shipment(self, truck: Truck) -> Shipment? {
  @history.ledger.shipments.all.first_where(shipment => shipment.id == truck.id())
}

fn Twin.apply(edit self, event: Event) {
  match event {
    :pack(count) => for _ in 0..count { @pack() }
    :count_out(count) => @count_out(count)
    :idle => {
      wait(1m)
      @history.release()
    }
    :stop => if @issuer.take() is some(issuer) {
      issuer.close_input()
      expect issuer.wait_for_exit(5s) == 0
      @history.release()
      @history.crash()  // It holds nothing by now.
    }
    :kill | :power_cut => if @issuer.take() is some(issuer) {
      if event is :kill { issuer.signal(:kill) } else { power_loss() }
      @history.crash()
    }
    :fail_write => if @issuer.take() is some(issuer) {
      issuer.close_output()
      issuer.type_text("\n")
      expect issuer.wait_for_exit(5s) == 1
      if @needs_block() { @history.renew(Pace {}, needed: none) }  // Its size leaves no trace.
      @history.fail_write(can_save: true)
    }
    :scan(offset) => {
      number = (@history.sent.last() else 30) + offset - 4
      expect cartons("scan sol", "{number}").exit_code != 1
      @history.scan([number])
    }
    :load(truck, offset) => {
      number = (@history.sent.last() else 30) + offset - 4
      exit_code = cartons("scan sol --shipment {truck.name}", "{number}").exit_code
      is_closed = @shipment(truck)?.is_closed else false
      expect (exit_code == 1) == is_closed
      if not is_closed {
        @history.scan([number])
        @history.load(truck.id(), [number])
      }
    }
    :unload(truck) => if @shipment(truck)?.cartons.first() is some(number) {
      _ = cartons("unload sol {truck.name}", "{number}")
      @history.unload(truck.id(), [number]) catch _ {}
    }
    :close(truck) => {
      _ = cartons("close sol {truck.name}")
      @history.close(truck.id()) catch _ {}
    }
    :correct(offset) => @correct(offset)
    :allow(allowance) => {
      exit_code = cartons("customer sol --allowance {allowance}").exit_code
      @history.set_allowance(allowance) catch _ {}
      expect (exit_code == 0) == (@history.ledger.allowance == allowance)
    }
  }
}

fn compare(events: [Event]) {
  with_acme(() => {
    var twin = Twin()
    set_disk_fault(:slow(5ms), optional: true)
    for event in events {
      twin.apply(event)
      expect saved_ledger("sol") == twin.history.ledger
    }
  })
}

test "the program does what a history does" (events: Events) with scenarios { compare(events) }

test "the program and a history agree wherever an issuer is interrupted" with scenarios {
  ending = each(Event.idle, Event.stop, Event.kill, Event.power_cut, Event.fail_write)
  compare([:pack(each(2, 3, 9)), :pack(each(1, 9)), :scan(6), ending, :allow(3), :pack(9)])
}

test "the program and a history agree on trucks that are loaded around a crash" with scenarios {
  ending = each(Event.kill, Event.power_cut)
  compare([
    :pack(9),
    :load(:a, 3),
    :load(:a, 6),
    :load(:b, 3),
    ending,
    :unload(:a),
    :load(:b, 3),
    :close(:b),
    :load(:b, 2),
    :unload(:b),
    :pack(9),
  ])
}

test "the program and a history agree on ranges that are corrected under an issuer" with scenarios {
  ending = each(Event.idle, Event.stop, Event.kill, Event.power_cut, Event.fail_write)
  compare([
    :pack(each(2, 5)),
    :load(:a, 3),
    :correct(1),
    :correct(4),
    ending,
    :pack(9),
    :correct(3),
    :pack(9),
  ])
}
