// One input of one handler: what was delivered to it, and what became of each message.
import ./times { Nanos }

// A message's position among all those in the trace, in the order that they were published.
pub type MessageId = Size

pub type Depth = Int where it >= 1

// How long after it was published an input's last message may be given again.
pub type Hold = off | up_to(age: Nanos) | forever

// The description's word for an input.
pub type Kind = newest | queue | all

// `depth` is how many messages may wait. If it's none, there's no limit.
pub data Policy { kind: Kind, depth: Depth?, hold: Hold }
  where kind is not :newest or (depth == 1 and hold is :forever)

// Only the latest message waits, and it's given again for as long as no other comes.
pub const newest = Policy { kind: :newest, depth: 1, hold: :forever }

// A run's position among all those in the trace, in the order that they started.
pub type RunId = Size

pub type Fate = used(first_by: RunId) | overwritten | dropped | waiting

pub data Delivery { message: MessageId, fate: Fate }

pub data Tally { used: Int, overwritten: Int, dropped: Int, waiting: Int }

pub fn Tally.delivered(self) -> Int { @used + @overwritten + @dropped + @waiting }

// A message that an input has given, and the first run that got it.
pub data Consumed { message: MessageId, first_by: RunId }

pub type Inbox {
  pub readonly policy: Policy,
  pub readonly deliveries: List<Delivery> = [],
  // Messages leave oldest first, so those that are waiting are the ones from here on.
  first_waiting: Size = 0,
}
  claim @first_waiting <= @deliveries.size
  claim every at, delivery in @deliveries { (delivery.fate is :waiting) == (at >= @first_waiting) }
  // No more wait than there's room for.
  claim if @policy.depth is some(depth) { @deliveries.size - @first_waiting <= depth }
  // A message is only lost once enough others have come after it, and the policy says how.
  claim every at, delivery in @deliveries {
    if delivery.fate is :overwritten | :dropped {
      is_crowded_out(@policy, @deliveries.size - 1 - at)
        and (delivery.fate is :overwritten) == (@policy.kind is :newest)
    }
  }

// Whether a message that no run has read is lost, once this many others have come after it.
pub spec fn is_crowded_out(policy: Policy, followers: Int) -> Bool {
  if policy.kind is :newest { return followers >= 1 }
  policy.depth is some(depth) and followers >= depth
}

pub fn Policy.gives_again(self, age: Nanos) -> Bool {
  match @hold {
    :off => false
    :up_to(limit) => age <= limit
    :forever => true
  }
}

pub fn Inbox.new(policy: Policy) -> Inbox { Inbox { policy } }

// No delivery is forgotten, and only one that was waiting can get a new fate.
pub spec fn keeps_record(before: [Delivery], after: [Delivery]) -> Bool {
  before.size <= after.size and every at, was in before {
    after[at].message == was.message and (was.fate is :waiting or after[at].fate == was.fate)
  }
}

// A delivery adds its message, and counts no other as used.
pub spec fn is_after_delivery(before: Inbox, after: Inbox, message: MessageId) -> Bool {
  after.policy == before.policy
    and after.deliveries.size == before.deliveries.size + 1
    and after.deliveries[before.deliveries.size] == Delivery { message, fate: :waiting }
    and keeps_record(before.deliveries, after.deliveries)
    and every at, was in before.deliveries {
      if was.fate is :waiting { after.deliveries[at].fate is not :used(_) }
    }
}

pub fn Inbox.deliver(edit self, message: MessageId) {
  claim is_after_delivery(old self, self, message)

  if @policy.depth is some(depth) and @deliveries.size - @first_waiting == depth {
    @deliveries[@first_waiting].fate = if @policy.kind is :newest { :overwritten } else { :dropped }
    @first_waiting += 1
  }

  @deliveries.push(Delivery { message, fate: :waiting })
}

// A run takes the oldest message that's waiting, or with `all`, every one.
pub spec fn is_next(inbox: Inbox, at: Int) -> Bool {
  0 <= at < inbox.deliveries.size
    and inbox.deliveries[at].fate is :waiting
    and (inbox.policy.kind is :all
      or every earlier in 0..at { inbox.deliveries[earlier].fate is not :waiting })
}

// What a run takes is used, and no other fate changes.
pub spec fn is_after_run(before: Inbox, after: Inbox, run: RunId) -> Bool {
  after.policy == before.policy
    and after.deliveries.size == before.deliveries.size
    and every at, was in before.deliveries {
      after.deliveries[at].message == was.message
        and after.deliveries[at].fate == if is_next(before, at) { :used(run) } else { was.fate }
    }
}

// The deliveries from `first` up to `end`, which is left out.
pub data Batch { first: Size, end: Size }

// Returns the waiting messages that a run takes, which may be none.
pub fn Inbox.consume(edit self, run: RunId) -> Batch {
  claim is_after_run(old self, self, run)

  // The batch is just the deliveries that the run took.
  claim result.first <= result.end <= @deliveries.size
  claim every at in 0..@deliveries.size {
    (result.first <= at < result.end) == is_next(old self, at)
  }

  first = @first_waiting
  while @first_waiting < @deliveries.size {
    @deliveries[@first_waiting].fate = :used(run)
    @first_waiting += 1
    if @policy.kind is not :all { break }
  }

  Batch { first, end: @first_waiting }
}

// Returns the last message that was given, unless another is waiting. The policy says whether a run
// gets it again.
pub fn Inbox.held(self) -> Consumed? {
  last = try @deliveries.last()
  :used(first_by) = last.fate else return none
  Consumed { message: last.message, first_by }
}

pub fn Inbox.tally(self) -> Tally {
  // Each delivery is counted exactly once.
  claim result.used + result.overwritten + result.dropped + result.waiting == @deliveries.size

  Tally {
    used: @deliveries.count(delivery => delivery.fate is :used(_)),
    overwritten: @deliveries.count(delivery => delivery.fate is :overwritten),
    dropped: @deliveries.count(delivery => delivery.fate is :dropped),
    waiting: @deliveries.count(delivery => delivery.fate is :waiting),
  }
}
