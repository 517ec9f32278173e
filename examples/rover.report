What became of each message (reused and empty count runs)
  input             delivered  used  overwritten  dropped  waiting  reused  empty
  camera -> detect         12    11            0        1        0       0      0
  objects -> plan          11     9            1        0        1       2      1
  path -> drive            12    12            0        0        0      12      0
  imu -> drive             30    24            6        0        0       0      0
