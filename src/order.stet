// Keeps the replies of all connections in the order that their requests arrived. Requests are
// worked on at the same time, and each then waits for its turn to be answered.
import sorted { SortedMap }
import tasks

const turn_came = tasks.Notify.new()

pub shared port Order = Line { join, is_first, leave }

// Each request that's yet to be answered has a ticket here.
pub type Line { waiting: SortedMap<Int, ()> = SortedMap.new(), next_ticket: Int = 0 }
  claim @waiting.is_valid()
  claim every ticket: Int {
    if @waiting.has(ticket) { ticket < @next_ticket }
  }

pub fn new() -> Line { Line {} }

fn Line.join(edit self) -> Int {
  // A request joins behind all the others, which keep their places.
  claim every other: Int {
    if (old @waiting).has(other) { other < result }
  }

  claim every other: Int {
    @waiting.has(other) == ((old @waiting).has(other) or other == result)
  }

  ticket = @next_ticket
  @next_ticket += 1
  _ = @waiting.put(ticket, ())
  ticket
}

fn Line.is_first(self, ticket: Int) -> Bool {
  claim if result {
    every other: Int {
      if @waiting.has(other) { ticket <= other }
    }
  }

  claim if @waiting.has(ticket) and not result {
    any other: Int { @waiting.has(other) and other < ticket }
  }

  prove if @waiting.first() is some(first) { @waiting.has(first.key) }
  @waiting.first()?.key == ticket
}

fn Line.leave(edit self, ticket: Int) {
  claim every other: Int {
    @waiting.has(other) == ((old @waiting).has(other) and other != ticket)
  }

  _ = @waiting.remove(ticket)
  if @waiting.first()?.key is some(first) { turn_came.derive(first).wake_all() }
}

// However a request ends, even in a panic, its Place is dropped, and the line moves on.
pub unique type Place { pub readonly ticket: Int } cleanup Order.leave(ticket)

pub fn join() -> Place { Place { ticket: Order.join() } }

// Waits until no earlier request is left. Returns false if the task is canceled first.
pub fn Place.wait_for_turn(self) -> Bool {
  claim if result { Order.is_first(@ticket) returned true }

  turn_came.derive(@ticket).wait_until(forever, () => Order.is_first(@ticket))
}

test "tasks finish in the order that they joined, even if one gives up" with Order = new() {
  finished = tasks.map([30s, 10s, 20s, 0s], delay => {
    place = join()
    _ = tasks.sleep(delay)
    if delay != 10s { expect place.wait_for_turn() }
    _ = tasks.sleep(1s)
    (Clock.monotonic(), place.ticket)
  })

  expect finished.sorted_by(((time, _)) => time).map(((_, ticket)) => ticket) == [1, 0, 2, 3]
}
