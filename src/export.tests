import ./helpers { played, reflex, run }

test "each command has a row for each reading, or one row if it has none" {
  (described, past) = played(
    "sensor left,eye stale 2ms; motor leg; handler walk; reads left,eye queue; writes leg",
    "0 publish leg; 0 end walk; 1.000001 publish left,eye;"
      + run(3, "walk", "leg")
      + run(5, "walk", "leg"),
  )
  var written = ""
  readings(described, past, bytes => written.add(bytes.utf8_lossy()))
  expect written == """
    motor,command,sent_s,sensor,sample,sampled_s,age_ms,stale,complete
    leg,1,0.000,,,,,,false
    leg,2,0.004,"left,eye",1,0.001000001,2.999999,true,true
    leg,3,0.006,,,,,,true

    """
}

test "each delivery has a row with its fate" {
  (described, past) =
    played(reflex("queue 2"), "0 publish eye; 1 publish eye; 2 publish eye; 5 start walk")
  var written = ""
  deliveries(described, past, bytes => written.add(bytes.utf8_lossy()))
  expect written == """
    topic,message,published_s,handler,fate,unread_ms
    eye,1,0.000,walk,dropped,
    eye,2,0.001,walk,used,4.000000
    eye,3,0.002,walk,waiting,

    """
}
