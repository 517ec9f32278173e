// The details behind the report, as CSV.
import csv
import ./ages { age_of, when_taken }
import ./history { History, Message }
import ./inbox { Fate }
import ./robot { Robot }
import ./times
import ./tracer { Tracer }

// Writes a row for each command and each reading behind it. A command that has no reading gets one
// row, with the reading's cells empty.
pub fn readings<E>(robot: Robot, history: History, write: fn([u8]) fails E) {
  write("motor,command,sent_s,sensor,sample,sampled_s,age_ms,stale,complete\n")
  var tracer = Tracer.new(history)
  for command, message in history.messages {
    if message.topic.role is not :motor { continue }
    behind = tracer.readings_behind(command)
    sent = message_cells(robot, message, message.published)
    complete = "{behind.is_complete}"
    if behind.readings.is_empty() { write(row(sent + ["", "", "", "", "", complete])) }
    for reading in behind.readings {
      age = age_of(robot, history, reading, command)
      sample = history.messages[reading]
      is_stale = robot.topics[sample.topic].is_stale(age)
      sampled = message_cells(robot, sample, when_taken(robot, history, reading))
      write(row((copy sent) + sampled + [times.exact_millis(age), "{is_stale}", complete]))
    }
  }
}

// Writes a row for each input and each message that was delivered to it.
pub fn deliveries<E>(robot: Robot, history: History, write: fn([u8]) fails E) {
  write("topic,message,published_s,handler,fate,unread_ms\n")
  for at, input in robot.inputs {
    for delivery in history.inboxes[at].deliveries {
      published = history.messages[delivery.message].published
      unread = if delivery.fate is :used(run) {
        times.exact_millis(history.runs[run].started - published)
      } else {
        ""
      }

      cells = message_cells(robot, history.messages[delivery.message], published)
      write(row(cells + [input.handler.name, fate_name(delivery.fate), unread]))
    }
  }
}

table fate_name(fate: Fate) -> Str {
  :used(_)     => "used"
  :overwritten => "overwritten"
  :dropped     => "dropped"
  :waiting     => "waiting"
}

fn message_cells(robot: Robot, message: Message, time: Int) -> List<Text> {
  [message.topic.name, "{message.number}", times.seconds(time)]
}

fn row(cells: [Text]) -> Text {
  var line = ""
  csv.add_exact_row(edit line, cells, ',', :lf)
  line
}
