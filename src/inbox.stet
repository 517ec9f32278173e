// One input of one handler: what was delivered to it, and what became of each message.

// A message's position among all those in the trace, in the order that they were published.
pub type MessageId = Size

pub type Depth = Int where it >= 1

// A queue with no depth has no limit.
pub type Policy = newest | queue(depth: Depth?)

// A run's position among all those in the trace, in the order that they started.
pub type RunId = Size

pub type Fate = used(first_by: RunId) | overwritten | dropped | waiting

pub data Delivery { message: MessageId, fate: Fate }

pub data Tally { used: Int, overwritten: Int, dropped: Int, waiting: Int }

pub fn Tally.delivered(self) -> Int { @used + @overwritten + @dropped + @waiting }

// What a run got from an input. It's a reused value if `first_by` is an earlier run.
pub data Consumed { message: MessageId, first_by: RunId }

pub type Inbox {
  pub readonly policy: Policy,
  pub readonly deliveries: List<Delivery> = [],
  // Messages leave oldest first, so those that are waiting are the ones from here on.
  first_waiting: Size = 0,
}
  claim @first_waiting <= @deliveries.size
  claim every at, delivery in @deliveries { (delivery.fate is :waiting) == (at >= @first_waiting) }
  // No more wait than there's room for.
  claim if @policy.room() is some(room) { @deliveries.size - @first_waiting <= room }

fn Policy.room(self) -> Depth? {
  match self {
    :newest => 1
    :queue(depth) => depth
  }
}

pub fn Inbox.new(policy: Policy) -> Inbox { Inbox { policy } }

// No delivery is forgotten, and only one that was waiting can get a new fate.
pub spec fn keeps_record(before: [Delivery], after: [Delivery]) -> Bool {
  before.size <= after.size and every at, was in before {
    after[at].message == was.message and (was.fate is :waiting or after[at].fate == was.fate)
  }
}

pub fn Inbox.deliver(edit self, message: MessageId) {
  claim keeps_record(old @deliveries, @deliveries)
  claim @deliveries.size == (old @deliveries).size + 1
  claim @deliveries.last() == Delivery { message, fate: :waiting }

  if @policy.room() is some(room) and @deliveries.size - @first_waiting == room {
    @deliveries[@first_waiting].fate = match @policy {
      :newest => :overwritten
      :queue(_) => :dropped
    }

    @first_waiting += 1
  }

  @deliveries.push(Delivery { message, fate: :waiting })
}

// Gives a run the oldest message that's waiting. If there's none, a queue gives nothing, and an
// input that keeps the newest gives its last one again.
pub fn Inbox.consume(edit self, run: RunId) -> Consumed? {
  claim keeps_record(old @deliveries, @deliveries)
  claim @deliveries.size == (old @deliveries).size

  // What's consumed was delivered here, and is counted as used.
  claim if result is some(got) {
    any delivery in @deliveries {
      delivery.message == got.message and delivery.fate == :used(got.first_by)
    }
  }

  if edit @deliveries.get(@first_waiting) is some(oldest) {
    oldest.fate = :used(run)
    @first_waiting += 1
    return Consumed { message: oldest.message, first_by: run }
  }

  if @policy is :newest and @deliveries.last() is some(kept) and kept.fate is :used(first_by) {
    return Consumed { message: kept.message, first_by }
  }

  none
}

pub fn Inbox.tally(self) -> Tally {
  // Each delivery is counted exactly once.
  claim result.used + result.overwritten + result.dropped + result.waiting == @deliveries.size

  Tally {
    used: @deliveries.count(delivery => delivery.fate is :used(_)),
    overwritten: @deliveries.count(delivery => delivery.fate is :overwritten),
    dropped: @deliveries.count(delivery => delivery.fate is :dropped),
    waiting: @deliveries.count(delivery => delivery.fate is :waiting),
  }
}
