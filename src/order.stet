// Keeps the replies of all connections in the order that their requests arrived. Requests are
// worked on at the same time, and each then waits for its turn to be answered.
import sorted { SortedMap }
import tasks

const turn_came = tasks.Notify.new()

pub shared port Order = Line { join, is_first, leave }

// Each request that's yet to be answered has a ticket here.
pub type Line { waiting: SortedMap<Int, ()> = SortedMap.new(), next_ticket: Int = 0 }

pub fn new() -> Line { Line {} }

fn Line.join(edit self) -> Int {
  ticket = @next_ticket
  @next_ticket += 1
  _ = @waiting.put(ticket, ())
  ticket
}

fn Line.is_first(self, ticket: Int) -> Bool { @waiting.first()?.key == ticket }

fn Line.leave(edit self, ticket: Int) {
  _ = @waiting.remove(ticket)
  if @waiting.first()?.key is some(first) { turn_came.derive(first).wake_all() }
}

// However a request ends, even in a panic, its Place is dropped, and the line moves on.
pub unique type Place { ticket: Int } cleanup Order.leave(ticket)

pub fn join() -> Place { Place { ticket: Order.join() } }

// Waits until no earlier request is left. Returns false if the task is canceled first.
pub fn Place.wait_for_turn(self) -> Bool {
  turn_came.derive(@ticket).wait_until(forever, () => Order.is_first(@ticket))
}

test "tasks finish in the order that they joined, even if one gives up" with Order = new() {
  finished = tasks.map([30s, 10s, 20s, 0s], delay => {
    place = join()
    _ = tasks.sleep(delay)
    if delay != 10s { expect place.wait_for_turn() }
    _ = tasks.sleep(1s)
    (Clock.monotonic(), place.ticket)
  })

  expect finished.sorted_by(((time, _)) => time).map(((_, ticket)) => ticket) == [1, 0, 2, 3]
}
