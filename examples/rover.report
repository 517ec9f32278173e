Findings
  stale       camera -> wheels: 3 of 22 commands used a reading over 120.000 ms
              old. The worst is wheels #18, at 188.000 ms.
  dropped     camera -> detect: 1 of 12 messages fell out of a full queue.
  backlog     camera -> detect: 1 of 11 used messages had to wait while a run
              took an older one.
  phase       objects -> plan: messages arrive at a bad point in the timer's
              50.000 ms period. Firing it 48.000 ms earlier would cut their mean
              wait by about 45.000 ms.

Reaction time, from a sample to the first command that reflects it (ms)
  route             answered  unanswered     min  median      p95      max
  camera -> wheels        11           1  63.000  63.000  163.000  163.000
  imu -> wheels           30           0   3.000  13.000   23.000   23.000

Age of the oldest reading behind each command (ms)
  route             commands  stale     min  median      p95      max  worst
  camera -> wheels        22      3  63.000  88.000  163.000  188.000    #18
  imu -> wheels           24      0   3.000   8.000   18.000   18.000     #3

Where that age accumulated: camera -> wheels (mean ms)
  input             unread  reused  running   total
  camera -> detect   3.455   0.000    7.000  10.455
  objects -> plan   45.545  13.636    4.000  63.182
  path -> drive      2.000  12.500    1.000  15.500
  total             51.000  26.136   12.000  89.136

Where that age accumulated: imu -> wheels (mean ms)
  input         unread  reused  running   total
  imu -> drive   9.500   0.000    1.000  10.500

What became of each message (reused and empty count runs)
  input             delivered  used  overwritten  dropped  waiting  reused  empty
  camera -> detect         12    11            0        1        0       0      0
  objects -> plan          11     9            1        0        1       2      1
  path -> drive            12    12            0        0        0      12      0
  imu -> drive             30    24            6        0        0       0      0
