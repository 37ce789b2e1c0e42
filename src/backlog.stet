// The mail that's waiting to be sent, in the order that it falls due. courier.stet sends it.
//
// A queue of server/jobs won't do. Its jobs are several times the size and grow as they fail, and
// once they've filled memory it has no room to work through them.
import server/store
import ./address { Address }
import ./retries { Kind, Mail }

// One address's mail of one kind, whose row has the kind's name and the address as its key. `room`
// only holds the memory that the address's token will need, so that sending a backlog never takes
// more than keeping it did.
data Mails { all: List<Mail> = [], room: List<u8> = [] }

// The most that a token adds to its account, and to an index that repeats the address in pages that
// may be half empty.
fn token_bytes(to: Address) -> Size { 128 + 2 * Str(to).size }

// First tries and retries wait apart, so that mail which keeps failing holds up no new mail.
pub data Lane { kind: Kind, is_retry: Bool }

// All the lanes share one index, whose keys are this number and then a due time. Each lane has a
// different number, so its mail is one run of that index, soonest first.
fn Lane.key(self) -> Int {
  2 * Int(@kind) + if @is_retry { 1 } else { 0 }
}

fn Mails.soonest_in(self, lane: Lane) -> Mail? {
  @all.filter(mail => mail.is_retry() == lane.is_retry).min_by(mail => mail.due)
}

// A row is listed once in each lane that it has mail in, at the time of the soonest.
data MailIndexes { due: store.Index<(Int, Moment)> }

MailIndexes is store.Indexes<(Text, Address), Mails> {
  fn add_keys(edit self, id: (Text, Address), mails: Mails) {
    kind = Kind.from_name(id.0) else panic("a key begins with its kind's name")
    for is_retry in [false, true] {
      lane = Lane { kind, is_retry }
      if mails.soonest_in(lane) is some(mail) { @due.add((lane.key(), mail.due)) }
    }
  }
}

pub type Backlog {
  mails: store.Table<(Text, Address), Mails, store.InMemory, MailIndexes> = store.Table(),
}

pub Backlog is store.Tables { may edit }

pub fn Backlog.new() -> Backlog { Backlog {} }

pub fn Backlog.has(self, kind: Kind, to: Address) -> Bool { @mails.has((kind.name, to)) }

pub fn Backlog.add(edit self, kind: Kind, to: Address, mail: Mail) {
  var mails = @mails.get((kind.name, to)) else Mails {}
  mails.all.push(mail)
  if kind is :token { mails.room = List.filled(token_bytes(to), u8(0)) }
  @mails.put((kind.name, to), mails)
}

// Call this in the change that issues a token.
pub fn Backlog.free_room(edit self, to: Address) {
  _ = @mails.update((Kind.token.name, to), mails => mails.room.clear())
}

// Removes a mail that's been tried, and adds any retry. Returns false if it has gone already.
pub fn Backlog.settle(edit self, kind: Kind, to: Address, mail: Mail, retry: Mail?) -> Bool {
  var mails = @mails.get((kind.name, to)) else return false
  position = mails.all.find(mail) else return false
  _ = mails.all.remove(position)
  if retry is some(later) { mails.all.push(later) }
  if mails.all.is_empty() { @remove_all(kind, to) } else { @mails.put((kind.name, to), mails) }
  true
}

pub fn Backlog.remove_all(edit self, kind: Kind, to: Address) { @mails.remove((kind.name, to)) }

// How many addresses have mail in this lane.
pub fn Backlog.count(self, lane: Lane) -> Int {
  @mails.all_by(it => it.due).under(lane.key()).count()
}

// Returns the mail to try next, of those whose address `is_free`. It may not be due yet.
pub fn Backlog.next(
  self,
  lane: Lane,
  now: Moment,
  is_free: fn(Address) -> Bool,
) -> (Address, Mail)? {
  // Mail that's beyond the horizon counts as due, though the index has it last. So the first pass
  // looks just there, and the second goes through the lane from its start.
  for start in [now + retries.horizon, Moment.epoch()] {
    for row in @mails.all_by(it => it.due).under(lane.key()).from((lane.key(), start)) {
      (_, to) = row.key()
      if is_free(to) {
        return (to, row.value().soonest_in(lane) else panic("the index has it in this lane"))
      }
    }
  }

  none
}
