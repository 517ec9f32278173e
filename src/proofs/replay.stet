// Why playing one more event keeps the player true to the trace.
part of replay

spec fn is_activity_of(events: [Event], handler: HandlerId, activity: Activity) -> Bool {
  last = timeline.last_action(events, handler)
  match activity {
    :unseen => last is none and timeline.is_latest_run(events, handler, :before_trace)
    :idle => last is some(:end(_))
    :running(source) =>
      last is some(:start(_) | :publish(_, _)) and timeline.is_latest_run(events, handler, source)
  }
}

spec fn has_played(player: Player, events: [Event]) -> Bool {
  timeline.is_history_of(player.history.messages, player.history.runs, events)
    and (every handler: HandlerId {
      if player.activities.get(handler) is some(activity) {
        is_activity_of(events, handler, activity)
          and player.history.active.has(handler) == (activity is not :unseen)
      }
    })
    and every topic: TopicId {
      if player.message_counts.get(topic) is some(count) {
        count == timeline.count_on(events, topic)
      }
    }
}

proof fn records_one_more(before: History, after: History, events: [Event], event: Event) {
  require timeline.is_history_of(before.messages, before.runs, events)
  require before.messages.is_prefix_of(after.messages), before.runs.is_prefix_of(after.runs)
  require after.messages.size == timeline.message_count(events + [event])
  require after.runs.size == timeline.run_count(events + [event])
  require timeline.is_recorded(after.messages, after.runs, events, event)
  claim timeline.is_history_of(after.messages, after.runs, events + [event])
}
