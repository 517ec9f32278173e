// Why taking the sensors one at a time finds the two ends of each run's skew.
part of skews

proof fn finds_newest(history: History, sensor: TopicId, spans: [Span?], run: Run, span: Span?) {
  require lineage.are_spans_of(history, :sensor(sensor), spans)
  require lineage.is_combined(spans, run.reads, span)
  claim every reading: MessageId {
    is_newest(history, sensor, reading, run) == (span?.newest == reading)
  }
}
