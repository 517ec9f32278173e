Reaction time, from a sample to the first command that reflects it (ms)
  route             answered  unanswered     min  median      p95      max
  camera -> wheels        11           1  63.000  63.000  163.000  163.000
  imu -> wheels           30           0   3.000  13.000   23.000   23.000

Age of the oldest reading behind each command (ms)
  route             commands  stale     min  median      p95      max
  camera -> wheels        22      3  63.000  88.000  163.000  188.000
  imu -> wheels           24      0   3.000   8.000   18.000   18.000

What became of each message (reused and empty count runs)
  input             delivered  used  overwritten  dropped  waiting  reused  empty
  camera -> detect         12    11            0        1        0       0      0
  objects -> plan          11     9            1        0        1       2      1
  path -> drive            12    12            0        0        0      12      0
  imu -> drive             30    24            6        0        0       0      0
