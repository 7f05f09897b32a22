import ./processes { Stat, Thread }

fn awake(pid: Int, own_ticks: Size, reaped_ticks: Size = 0, start_time: Int = 1) -> Member {
  Member {
    pid,
    stat: Stat { parent: 1, start_time, own_ticks, reaped_ticks },
    threads: [Thread { id: pid, is_asleep: false, sleeps: 0 }],
  }
}

fn asleep(pid: Int, sleeps: Int = 1, reaped_ticks: Size = 0) -> Member {
  Member { ..awake(pid, 0, reaped_ticks), threads: [Thread { id: pid, is_asleep: true, sleeps }] }
}

fn Stopwatch.see(edit self, elapsed: Duration, members: List<Member>) {
  @look(elapsed, () => members)
}

test "time that a ready program doesn't get is the machine's, though its parent sleeps" {
  var watch = Stopwatch()
  watch.see(1s, [asleep(1), awake(2, 30)])
  expect watch.times(1s) == Times { processor_ms: 300, machine_ms: 700 }
}

test "a long sleep counts in full, even if the looks are far apart" {
  var watch = Stopwatch()
  watch.see(10ms, [asleep(1)])
  watch.see(5s, [asleep(1)])
  expect watch.times(5s) == Times { asleep_ms: 5000 }
}

test "a stall of the grader isn't taken for sleep" {
  var watch = Stopwatch()
  watch.see(10ms, [asleep(1)])
  watch.see(5s, [asleep(1, sleeps: 2)])
  expect watch.times(5s) == Times { asleep_ms: 110, machine_ms: 4890 }
}

test "processes that take turns aren't asleep" {
  var watch = Stopwatch(), turns = 0
  watch.look(10ms, () => {
    turns += 1
    [asleep(1, turns), asleep(2, turns)]
  })

  expect watch.times(10ms) == Times { machine_ms: 10 }
}

test "a program that can't be seen isn't asleep" {
  var watch = Stopwatch()
  watch.see(1s, [])
  expect watch.times(1s) == Times { machine_ms: 1000 }
}

test "a child counts once, before and after its parent has waited for it" {
  var watch = Stopwatch()
  watch.see(1s, [asleep(1), awake(2, 30)])
  watch.see(2s, [asleep(1)])
  expect watch.times(2s).processor_ms == 300
  watch.see(3s, [asleep(1, reaped_ticks: 35)])
  expect watch.times(3s).processor_ms == 350
}

test "children that nobody waits for still count, even if they share an ID" {
  var watch = Stopwatch()
  watch.see(1s, [asleep(1), awake(2, 30)])
  watch.see(2s, [asleep(1), awake(2, 20, start_time: 150)])
  watch.used_at_least(3)
  expect watch.times(2s).processor_ms == 500
}
