// Plays a trace's events in order of time, and refuses any that can't have happened.
import ./events { Event }
import ./history { History, Message, Source }
import ./lines { Mistake }
import ./robot { HandlerId, Robot, TopicId }
import ./times { Time }

// Recording may begin at any moment, so a handler that hasn't been seen yet may be in mid-run.
type Activity = unseen | idle | running(Source)

type Player {
  history: History,
  activities: SideTable<HandlerId, Activity>,
  message_counts: SideTable<TopicId, Int>,
}

// Events with the same time are taken in the order given.
pub fn replay(robot: Robot, take events: List<Event>) -> History {
  events.sort_by(event => event.at)
  var player = Player {
    history: History.new(robot.inputs),
    activities: SideTable.filled(robot.handlers, Activity.unseen),
    message_counts: SideTable.filled(robot.topics, 0),
  }

  for event in events { player.play(robot, event) }
  player.history
}

fn Player.play(edit self, robot: Robot, event: Event) {
  line = event.line
  match event.action {
    :sample(sensor) => @publish(sensor, event.at, :sensor(sensor))
    :publish(topic, writer) => {
      if @activities[writer] is :unseen { @activities[writer] = :running(:before_trace) }
      :running(source) = @activities[writer] else fail Mistake {
        line,
        message: "{writer.name} publishes {topic.name}, but isn't running",
      }

      @publish(topic, event.at, source)
    }
    :start(handler) => {
      if @activities[handler] is :running(_) {
        fail Mistake { line, message: "{handler.name} starts, but its last run hasn't ended" }
      }

      @activities[handler] = :running(:run(@history.start(handler, event.at)))
    }
    :end(handler) => {
      if @activities[handler] is :idle {
        fail Mistake { line, message: "{handler.name} ends, but isn't running" }
      }

      @activities[handler] = :idle
    }
  }
}

fn Player.publish(edit self, topic: TopicId, published: Time, source: Source) {
  @message_counts[topic] += 1
  @history.publish(Message { topic, number: @message_counts[topic], published, source })
}
