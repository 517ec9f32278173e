# A rover whose handlers are all quick, and which still reacts late.
sensor camera stale 120ms
sensor imu stale 40ms
motor wheels

handler detect
  reads camera queue 2
  writes objects

handler plan timer
  reads objects newest
  writes path

handler drive timer
  reads path newest
  reads imu newest
  writes wheels
