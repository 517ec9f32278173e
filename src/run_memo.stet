// All of a run's messages have the same causes. A run may take a batch of 100,000 messages and
// publish as many, so going over its reads again for each message would take minutes.
import ./history { History, Read }
import ./inbox { MessageId, RunId }

// Going over this many reads again costs about as much as remembering the answer.
const few_reads = 16

// What has been worked out from the reads of each run that had many.
pub type RunMemo<T> { pub readonly answers: Map<RunId, T> }

pub fn RunMemo.new() -> RunMemo<T> { RunMemo { answers: Map() } }

// Returns what `work_out` makes of a message's causes. If they're many, it's only called for the
// first of their run's messages, so it has to have the same answer for the others.
pub inline fn RunMemo.once<T: Copy + Owned>(
  edit self,
  history: History,
  message: MessageId,
  work_out: fn([Read]) -> T,
) -> T {
  causes = history.causes(message)
  if causes.size > few_reads and history.messages[message].source is :run(run) {
    @answers.get_or_insert_by(run, () => work_out(causes))
  } else {
    work_out(causes)
  }
}
