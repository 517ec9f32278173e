# A made-up run of rover.robot. detect isn't scheduled from 0.300 to 0.420.
0.000 publish camera
0.001 start detect
0.005 publish imu
0.006 start plan
0.008 publish objects
0.008 end detect
0.010 publish path
0.010 end plan
0.012 start drive
0.013 publish wheels
0.013 end drive
0.025 publish imu
0.037 start drive
0.038 publish wheels
0.038 end drive
0.045 publish imu
0.050 publish camera
0.051 start detect
0.056 start plan
0.058 publish objects
0.058 end detect
0.060 publish path
0.060 end plan
0.062 start drive
0.063 publish wheels
0.063 end drive
0.065 publish imu
0.085 publish imu
0.087 start drive
0.088 publish wheels
0.088 end drive
0.100 publish camera
0.101 start detect
0.105 publish imu
0.106 start plan
0.108 publish objects
0.108 end detect
0.110 publish path
0.110 end plan
0.112 start drive
0.113 publish wheels
0.113 end drive
0.125 publish imu
0.137 start drive
0.138 publish wheels
0.138 end drive
0.145 publish imu
0.150 publish camera
0.151 start detect
0.156 start plan
0.158 publish objects
0.158 end detect
0.160 publish path
0.160 end plan
0.162 start drive
0.163 publish wheels
0.163 end drive
0.165 publish imu
0.185 publish imu
0.187 start drive
0.188 publish wheels
0.188 end drive
0.200 publish camera
0.201 start detect
0.205 publish imu
0.206 start plan
0.208 publish objects
0.208 end detect
0.210 publish path
0.210 end plan
0.212 start drive
0.213 publish wheels
0.213 end drive
0.225 publish imu
0.237 start drive
0.238 publish wheels
0.238 end drive
0.245 publish imu
0.250 publish camera
0.251 start detect
0.256 start plan
0.258 publish objects
0.258 end detect
0.260 publish path
0.260 end plan
0.262 start drive
0.263 publish wheels
0.263 end drive
0.265 publish imu
0.285 publish imu
0.287 start drive
0.288 publish wheels
0.288 end drive
0.300 publish camera
0.305 publish imu
0.306 start plan
0.310 publish path
0.310 end plan
0.312 start drive
0.313 publish wheels
0.313 end drive
0.325 publish imu
0.337 start drive
0.338 publish wheels
0.338 end drive
0.345 publish imu
0.350 publish camera
0.356 start plan
0.360 publish path
0.360 end plan
0.362 start drive
0.363 publish wheels
0.363 end drive
0.365 publish imu
0.385 publish imu
0.387 start drive
0.388 publish wheels
0.388 end drive
0.400 publish camera
0.405 publish imu
0.406 start plan
0.410 publish path
0.410 end plan
0.412 start drive
0.413 publish wheels
0.413 end drive
0.420 start detect
0.425 publish imu
0.427 publish objects
0.427 end detect
0.428 start detect
0.435 publish objects
0.435 end detect
0.437 start drive
0.438 publish wheels
0.438 end drive
0.445 publish imu
0.450 publish camera
0.451 start detect
0.456 start plan
0.458 publish objects
0.458 end detect
0.460 publish path
0.460 end plan
0.462 start drive
0.463 publish wheels
0.463 end drive
0.465 publish imu
0.485 publish imu
0.487 start drive
0.488 publish wheels
0.488 end drive
0.500 publish camera
0.501 start detect
0.505 publish imu
0.506 start plan
0.508 publish objects
0.508 end detect
0.510 publish path
0.510 end plan
0.512 start drive
0.513 publish wheels
0.513 end drive
0.525 publish imu
0.537 start drive
0.538 publish wheels
0.538 end drive
0.545 publish imu
0.550 publish camera
0.551 start detect
0.556 start plan
0.558 publish objects
0.558 end detect
0.560 publish path
0.560 end plan
0.562 start drive
0.563 publish wheels
0.563 end drive
0.565 publish imu
0.585 publish imu
0.587 start drive
0.588 publish wheels
0.588 end drive
