// One input of one handler: what was delivered to it, and what became of each message.

// A message's position among all those in the trace, in the order that they were published.
pub type MessageId = Size

pub type Depth = Int where it >= 1

// A queue with no depth has no limit.
pub type Policy = newest | queue(depth: Depth?)

// A run's position among all those in the trace, in the order that they started.
pub type RunId = Size

pub type Fate = used(first_by: RunId) | overwritten | dropped | waiting

pub data Delivery { message: MessageId, fate: Fate }

pub data Tally { used: Int, overwritten: Int, dropped: Int, waiting: Int }

pub fn Tally.delivered(self) -> Int { @used + @overwritten + @dropped + @waiting }

// What a run got from an input. It's a reused value if `first_by` is an earlier run.
pub data Consumed { message: MessageId, first_by: RunId }

pub type Inbox {
  pub readonly policy: Policy,
  pub readonly deliveries: List<Delivery> = [],
  // Messages leave oldest first, so those that are waiting are the ones from here on.
  first_waiting: Size = 0,
}
  claim @first_waiting <= @deliveries.size
  claim every at, delivery in @deliveries { (delivery.fate is :waiting) == (at >= @first_waiting) }
  // No more wait than there's room for.
  claim if @policy.room() is some(room) { @deliveries.size - @first_waiting <= room }
  // A message is only lost once enough others have come after it, and the policy says how.
  claim every at, delivery in @deliveries {
    if delivery.fate is :overwritten | :dropped {
      is_crowded_out(@policy, @deliveries.size - 1 - at)
        and (delivery.fate is :overwritten) == (@policy is :newest)
    }
  }

// Whether a message that no run has read is lost, once this many others have come after it.
pub spec fn is_crowded_out(policy: Policy, followers: Int) -> Bool {
  match policy {
    :newest => followers >= 1
    :queue(some(depth)) => followers >= depth
    :queue(none) => false
  }
}

fn Policy.room(self) -> Depth? {
  match self {
    :newest => 1
    :queue(depth) => depth
  }
}

pub fn Inbox.new(policy: Policy) -> Inbox { Inbox { policy } }

// No delivery is forgotten, and only one that was waiting can get a new fate.
pub spec fn keeps_record(before: [Delivery], after: [Delivery]) -> Bool {
  before.size <= after.size and every at, was in before {
    after[at].message == was.message and (was.fate is :waiting or after[at].fate == was.fate)
  }
}

// A delivery adds its message, and counts no other as used.
pub spec fn is_after_delivery(before: Inbox, after: Inbox, message: MessageId) -> Bool {
  after.policy == before.policy
    and after.deliveries.size == before.deliveries.size + 1
    and after.deliveries[before.deliveries.size] == Delivery { message, fate: :waiting }
    and keeps_record(before.deliveries, after.deliveries)
    and every at, was in before.deliveries {
      if was.fate is :waiting { after.deliveries[at].fate is not :used(_) }
    }
}

pub fn Inbox.deliver(edit self, message: MessageId) {
  claim is_after_delivery(old self, self, message)
  claim keeps_record(old @deliveries, @deliveries)
  claim @deliveries.size == (old @deliveries).size + 1
  claim @deliveries.last() == Delivery { message, fate: :waiting }

  if @policy.room() is some(room) and @deliveries.size - @first_waiting == room {
    @deliveries[@first_waiting].fate = match @policy {
      :newest => :overwritten
      :queue(_) => :dropped
    }

    @first_waiting += 1
  }

  @deliveries.push(Delivery { message, fate: :waiting })
}

// A run gets the oldest message that's waiting, and no other fate changes. If there's none, a queue
// gives nothing, and an input that keeps the newest gives its last one again.
pub spec fn is_after_run(before: Inbox, after: Inbox, run: RunId, got: Consumed?) -> Bool {
  if after.policy != before.policy { return false }
  if before.deliveries.find_where(delivery => delivery.fate is :waiting) is some(oldest) {
    message = before.deliveries[oldest].message
    return got == Consumed { message, first_by: run }
      and after.deliveries
        == before.deliveries.with_item_at(oldest, Delivery { message, fate: :used(run) })
  }

  after.deliveries == before.deliveries
    and if before.policy is :newest and before.deliveries.last() is some(kept) {
      got is some(again)
        and kept == Delivery { message: again.message, fate: :used(again.first_by) }
    } else {
      got is none
    }
}

pub fn Inbox.consume(edit self, run: RunId) -> Consumed? {
  claim is_after_run(old self, self, run, result)
  claim keeps_record(old @deliveries, @deliveries)
  claim @deliveries.size == (old @deliveries).size

  // What's consumed was delivered here, and is counted as used.
  claim if result is some(got) {
    any delivery in @deliveries {
      delivery.message == got.message and delivery.fate == :used(got.first_by)
    }
  }

  if edit @deliveries.get(@first_waiting) is some(oldest) {
    oldest.fate = :used(run)
    @first_waiting += 1
    return Consumed { message: oldest.message, first_by: run }
  }

  if @policy is :newest and @deliveries.last() is some(kept) and kept.fate is :used(first_by) {
    return Consumed { message: kept.message, first_by }
  }

  none
}

pub fn Inbox.tally(self) -> Tally {
  // Each delivery is counted exactly once.
  claim result.used + result.overwritten + result.dropped + result.waiting == @deliveries.size

  Tally {
    used: @deliveries.count(delivery => delivery.fate is :used(_)),
    overwritten: @deliveries.count(delivery => delivery.fate is :overwritten),
    dropped: @deliveries.count(delivery => delivery.fate is :dropped),
    waiting: @deliveries.count(delivery => delivery.fate is :waiting),
  }
}
