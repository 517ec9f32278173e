// Why taking the sensors one at a time finds the two ends of each run's skew.
part of skews

proof fn finds_newest(history: History, sensor: TopicId, spans: [Span?], run: Run, span: Span?) {
  require lineage.are_spans_of(history, :sensor(sensor), spans)
  require lineage.is_combined(spans, run.reads, span)
  claim every reading: MessageId {
    is_newest(history, sensor, reading, run) == (span?.newest == reading)
  }
}

proof fn adds_sensor(
  history: History,
  sensors: [TopicId],
  at: Int,
  run: Run,
  extent: Span?,
  newest: MessageId?,
) {
  require 0 <= at < sensors.size, is_extent(history, sensors[..at], run, extent)
  require every reading: MessageId {
    is_newest(history, sensors[at], reading, run) == (newest == reading)
  }

  claim is_extent(history, sensors[..at + 1], run, widened(extent, newest))
}
