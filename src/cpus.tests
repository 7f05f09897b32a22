test "free time includes waiting for a disk, and the line of totals is skipped" {
  stat = """
    cpu  5735 0 678 31750 91 0 58 12 0 0
    cpu0 1285 0 116 8138 7 0 30 2 0 0
    cpu12 1308 0 129 8128 2 0 10 2 0 0
    intr 1 2 3 4 5 6 7
    """
  expect free_ticks(stat) == Map.of_pairs([(0, Size(8145)), (12, 8130)])
}

fn ticks(counts: [Size]) -> Map<Int, Size> {
  var by_cpu = Map<Int, Size>()
  for cpu, count in counts { by_cpu[cpu] = count }
  by_cpu
}

test "the choice is among the allowed CPUs that were free for longest" {
  earlier = ticks([900, 100, 200, 300])
  later = ticks([900, 110, 209, 304])
  expect quietest([0, 1, 2, 3], earlier, later) == [1, 2]
  expect quietest([0, 3], earlier, later) == [3]
  expect quietest([0], earlier, later) == [0]
}

test "there's a choice even if the allowed CPUs aren't listed" {
  expect quietest([6, 7], ticks([1]), ticks([11])) == [6, 7]
}
