import ./helpers { mistake_in }
import ./robot as description

fn read(line: Str) -> Event? {
  robot = description.parse(
    "sensor eye\nmotor leg\nhandler walk\nwrites leg\nwrites gait\nhandler stop\nwrites leg"
  )
  parse_line(robot, 9, line)
}

fn complaint(line: Str) -> Text { mistake_in(() => read(line)) }

test "each kind of line is read" {
  expect read("1.5 publish eye")
    == Event { line: 9, at: 1_500_000_000, action: :sample(TopicId(0)) }
  expect read("2 start walk")?.action == :start(HandlerId(0))
  expect read("2\tend stop # done")?.action == :end(HandlerId(1))
  expect read(each("", "  # a comment")) is none
}

test "a writer has to be named only if there are several" {
  expect read("2 publish gait")?.action == :publish(TopicId(2), HandlerId(0))
  expect read("2 publish leg stop")?.action == :publish(TopicId(1), HandlerId(1))
  expect complaint("2 publish leg") == "9: several handlers write leg, so name one after it"
}

test "a line has to agree with the description" {
  expect complaint("2 publish ear") == "9: the description has no topic ear"
  expect complaint("2 start run") == "9: the description has no handler run"
  expect complaint("2 publish eye stop") == "9: the description doesn't say that stop writes eye"
}

test "a line of another shape is refused" {
  expect complaint(each("2", "2 begin walk", "2 start walk now")) == "9: expected {usage}"
  expect complaint("-2 start walk")
    == "9: expected a time in seconds, from 0 up and to at most 9 places, but got -2"
}
