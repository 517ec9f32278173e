// Plays a trace's events in order of time, and refuses any that can't have happened.
part proofs/replay

import ./events { Event }
import ./history { History, Message, Source }
import ./lines { Mistake }
import ./robot { HandlerId, Robot, TopicId }
import ./timeline
import ./times { Time }

// Recording may begin at any moment, so a handler that hasn't been seen yet may be in mid-run.
type Activity = unseen | idle | running(Source)

type Player {
  history: History,
  activities: SideTable<HandlerId, Activity>,
  message_counts: SideTable<TopicId, Int>,
}

// Events with the same time are taken in the order given.
pub fn replay(robot: Robot, take events: List<Event>) -> History {
  spec in_order = (old events).sorted_by(event => event.at)
  claim succeeds == timeline.is_possible(in_order)
  claim if fails Mistake(mistake) { timeline.is_first_impossible(in_order, mistake.line) }
  claim if succeeds {
    result.inputs == robot.inputs and timeline.is_history_of(result.messages, result.runs, in_order)
  }

  // The history lasts until the latest event of any kind.
  claim if succeeds and in_order.last() is some(latest) { result.now == latest.at }

  // A handler is idle just if it never starts, publishes or ends.
  claim if succeeds and result.idle(robot) returns idle {
    every handler: HandlerId {
      idle.has(handler)
        == (Int(handler) < robot.handlers.size
          and every event in in_order { timeline.handler_of(event.action) != handler })
    }
  }

  events.sort_by(event => event.at)
  var player = Player {
    history: History.new(robot.inputs),
    activities: SideTable.filled(robot.handlers, Activity.unseen),
    message_counts: SideTable.filled(robot.topics, 0),
  }

  prove events == in_order
  for at, event in events {
    // The events so far could have happened, and the player has recorded just those.
    invariant has_played(player, events[..at]) and timeline.is_possible(events[..at])

    player.play(robot, event, proof_only(events[..at]))
  }

  player.history
}

fn Player.play(edit self, robot: Robot, event: Event, before: ProofOnly<List<Event>>) {
  proved require has_played(self, before) and event.at >= @history.now
  claim succeeds == timeline.can_follow(before, event.action)
  claim if fails Mistake(mistake) { mistake.line == event.line }
  claim if succeeds {
    has_played(self, before + [event]) and @history.now == event.at
  }

  claim @history.inputs == old @history.inputs and @history.now <= event.at
  claim @activities.items.size == old @activities.items.size

  spec history = @history
  line = event.line
  match event.action {
    :sample(sensor) => @publish(sensor, event.at, :sensor(sensor))
    :publish(topic, writer) => {
      if @activities[writer] is :unseen {
        @history.add_active(writer)
        @activities[writer] = :running(:before_trace)
      }

      :running(source) = @activities[writer] else fail Mistake {
        line,
        message: "{writer.name} publishes {topic.name}, but isn't running",
      }

      @publish(topic, event.at, source)
    }
    :start(handler) => {
      if @activities[handler] is :running(_) {
        fail Mistake { line, message: "{handler.name} starts, but its last run hasn't ended" }
      }

      if @activities[handler] is :unseen { @history.add_active(handler) }
      @activities[handler] = :running(:run(@history.start(handler, event.at)))
    }
    :end(handler) => {
      if @activities[handler] is :idle {
        fail Mistake { line, message: "{handler.name} ends, but isn't running" }
      }

      if @activities[handler] is :unseen { @history.add_active(handler) }
      @activities[handler] = :idle
      @history.advance(event.at)
    }
  }

  proof records_one_more(history, @history, before, event)
}

fn Player.publish(edit self, topic: TopicId, published: Time, source: Source) {
  proved require published >= @history.now

  @message_counts[topic] += 1
  @history.publish(Message { topic, number: @message_counts[topic], published, source })
}
