expect Pace { overhead: 1s, speed: 1024.0 * 1024.0 }.throughput() == 524_288
expect Pace { overhead: 1s, speed: 1024.0 }.throughput() == 963
expect Pace {}.throughput() is none

test "a sync that the floor has cut into is given its time back" {
  quick = Pace { overhead: 1s }
  expect longest_sync(1s - quick.transfer_time(1s)) == 1s
}
