// Chooses which runs get shortcuts, and when. A run's shortcut lists all the readings behind it, so
// a search that reaches the run goes back no further. tracer.stet makes them and uses them. A poor
// choice costs time, but can't change an answer.
import ./history { History }
import ./inbox { MessageId, RunId }

// A search of this many steps for each reading costs less than printing what it found.
const steps_per_reading = 8

// Choosing shortcuts for a search takes about as long as making that search this many times.
const searches_per_choice = 8

// A search that took more steps than were fair for its readings.
type LongSearch { visited: List<MessageId>, steps: Int, fair_steps: Int }

fn LongSearch.overrun(self) -> Int { @steps / @fair_steps }

// Asks for shortcuts once long searches have taken as many steps as making them would. Each costs
// as much as its readings, so that's soon where those are few. Where they're many and the commands
// are few, it's quicker to go on searching.
pub type Chooser {
  wasted: Int = 0,  // The steps of the long searches since shortcuts were last asked for.
  // Only the worst of them gets shortcuts, or frequent ones would spend what a rare one had wasted.
  worst: LongSearch? = none,
  next_try: Int = 0,  // After a choice that cost too much, the next waits for this much waste.
}

pub fn Chooser.new() -> Chooser { Chooser {} }

pub fn Chooser.record(edit self, take visited: List<MessageId>, steps: Int, reading_count: Size) {
  search = LongSearch { visited, steps, fair_steps: steps_per_reading * (reading_count + 1) }
  if steps <= search.fair_steps { return }
  @wasted += steps
  if @worst is some(worst) and worst.overrun() > search.overrun() { return }
  @worst = search
}

// Returns the messages whose runs should get shortcuts now, oldest first.
pub fn Chooser.take_wanted(
  edit self,
  history: History,
  has_shortcut: fn(RunId) -> Bool,
) -> List<MessageId> {
  worst = @worst else return []
  if @wasted < max(@next_try, searches_per_choice * worst.steps) { return [] }
  passed =
    worst.visited.filter(id => history.messages[id].source is :run(run) and not has_shortcut(run))
  wanted = choose(history, passed, worst.fair_steps)
  if wanted.size * worst.fair_steps > @wasted {
    @next_try = 2 * @wasted
    return []
  }

  self = Chooser {}
  wanted
}

// Takes the messages that a search had to go back through, and returns some of them, oldest first.
// Once those have shortcuts, no path back through the rest takes more than `fair_steps`. That holds
// for every path, so it doesn't matter by which one a later search comes.
fn choose(history: History, messages: [MessageId], fair_steps: Int) -> List<MessageId> {
  in_order = messages.sorted()
  whole = place(history, in_order, none)

  // A search takes many paths side by side, so the wider it is, the shorter they have to be.
  // However short they are already, it was too long, so the longest gets at least one shortcut.
  share = whole.longest * fair_steps / (whole.steps + 1)
  place(history, in_order, min(share, whole.longest / 2)).chosen
}

// A run takes a step for each message that it read. `longest` is the steps on one path.
type Placement { chosen: List<MessageId> = [], steps: Int = 0, longest: Int = 0 }

// Chooses a message of each run from which a path takes over `limit` steps to reach a chosen one.
fn place(history: History, in_order: [MessageId], limit: Int?) -> Placement {
  var made = Placement {}, lengths = Map<RunId, Int>()
  for message in in_order {
    :run(run) = history.messages[message].source else continue
    if lengths.has(run) { continue }
    reads = history.runs[run].reads
    var length = reads.size
    for got in reads {
      :run(earlier) = history.messages[got.message].source else continue
      if lengths.get(earlier) is some(rest) { length = max(length, reads.size + rest) }
    }

    made.steps += reads.size
    made.longest = max(made.longest, length)
    is_chosen = limit is some(most) and length > most
    if is_chosen { made.chosen.push(message) }
    lengths[run] = if is_chosen { 0 } else { length }
  }

  made
}
