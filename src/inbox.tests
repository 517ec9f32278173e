fn after_deliveries(policy: Policy, count: Size) -> Inbox {
  var inbox = Inbox.new(policy)
  for message in 0..count { inbox.deliver(message) }
  inbox
}

fn Inbox.fates(self) -> List<Fate> { @deliveries.map(delivery => delivery.fate) }

fn Inbox.taken_by(edit self, run: RunId) -> List<MessageId> {
  batch = @consume(run)
  @deliveries[batch.first..batch.end].map(delivery => delivery.message)
}

test "an input that has had no message gives nothing" (policy: Policy) {
  var inbox = Inbox.new(policy)
  expect inbox.taken_by(0).is_empty()
  expect inbox.held() is none
}

test "the newest message overwrites an unread one, and is reused until the next comes" {
  var inbox = after_deliveries(newest, 2)
  expect inbox.taken_by(10) == [1]
  expect inbox.taken_by(11).is_empty()
  expect inbox.held() == Consumed { message: 1, first_by: 10 }
  expect inbox.policy.gives_again(Int.max_value())
  inbox.deliver(2)
  expect inbox.held() is none
  expect inbox.fates() == [:overwritten, :used(10), :waiting]
  expect inbox.tally() == Tally { used: 1, overwritten: 1, dropped: 0, waiting: 1 }
}

test "a full queue drops its oldest, and gives each of the rest once" {
  var inbox = after_deliveries(Policy { kind: :queue, depth: 2, hold: :off }, 3)
  expect inbox.taken_by(10) == [1]
  expect inbox.taken_by(11) == [2]
  expect inbox.taken_by(12).is_empty() and not inbox.policy.gives_again(0)
  expect inbox.fates() == [:dropped, :used(10), :used(11)]
  expect inbox.tally() == Tally { used: 2, overwritten: 0, dropped: 1, waiting: 0 }
}

test "a queue with no depth drops nothing" {
  expect after_deliveries(Policy { kind: :queue, depth: none, hold: :off }, 1000).tally().waiting
    == 1000
}

test "`all` drops as a queue does, and gives the rest to one run" {
  var inbox = after_deliveries(Policy { kind: :all, depth: 2, hold: :off }, 3)
  expect inbox.taken_by(10) == [1, 2]
  expect inbox.taken_by(11).is_empty() and not inbox.policy.gives_again(0)
  expect inbox.fates() == [:dropped, :used(10), :used(10)]
}
