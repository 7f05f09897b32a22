import ./processes { Stat, Thread }

fn awake(pid: Int, own_ticks: Size, reaped_ticks: Size = 0, start_time: Int = 1) -> Member {
  Member {
    pid,
    stat: Stat {
      parent: 1,
      start_time,
      own_ticks,
      reaped_ticks,
      reaped_faults: 0,
      ignores_children: false,
      cpu: 0,
    },
    threads: [Thread { id: pid, is_asleep: false, running_ns: 0, runnable_ns: 0 }],
  }
}

fn asleep(pid: Int, runnable_ms: Size = 0, reaped_ticks: Size = 0) -> Member {
  Member {
    ..awake(pid, 0, reaped_ticks),
    threads: [
      Thread { id: pid, is_asleep: true, running_ns: 0, runnable_ns: runnable_ms * 1_000_000 },
    ],
  }
}

// Other programs on this machine keep starting processes.
fn Stopwatch.see(edit self, elapsed: Duration, members: List<Member>) {
  @record(Look { keeper: 1, members, started: @last.started + 1 }, elapsed, elapsed)
}

test "time that a ready program doesn't get is the machine's, though its parent sleeps" {
  var watch = Stopwatch(cpu: 0)
  watch.see(1s, [asleep(1), awake(2, 30)])
  expect watch.times(1s) == Times { processor_ms: 300, machine_ms: 700 }
}

test "a long sleep counts in full, even if the looks are far apart" {
  var watch = Stopwatch(cpu: 0)
  watch.see(0s, [asleep(1)])
  watch.see(5s, [asleep(1)])
  expect watch.times(5s) == Times { asleep_ms: 5000 }
}

test "a stall of the grader isn't taken for sleep" {
  var watch = Stopwatch(cpu: 0)
  watch.see(0s, [asleep(1)])
  watch.see(5s, [asleep(1, runnable_ms: 1)])
  expect watch.times(5s) == Times { asleep_ms: 100, machine_ms: 4900 }
}

test "processes that take turns aren't asleep" {
  var watch = Stopwatch(cpu: 0)
  watch.see(0s, [asleep(1), asleep(2)])
  watch.see(10ms, [asleep(1, runnable_ms: 5), asleep(2, runnable_ms: 5)])
  expect watch.times(10ms) == Times { machine_ms: 10 }
}

test "a parent isn't asleep while a child that has since ended may have been queuing" {
  var watch = Stopwatch(cpu: 0), parent = asleep(1)
  watch.see(0s, [parent, awake(2, 0)])
  watch.see(10ms, [parent])
  parent.stat.reaped_faults = 80  // This child was never seen.
  watch.see(20ms, [parent])
  expect watch.times(20ms) == Times { machine_ms: 20 }
}

// Each look finds a new child, and the CPU has been idle all along.
fn sleep_among_children(interval: Duration, is_child_asleep: fn(Int) -> Bool) -> Int {
  var watch = Stopwatch(cpu: 0), parent = asleep(1)
  for look in 0..=100 {
    (now, pid) = (interval * look, 2 + look)
    parent.stat.reaped_faults += 80
    child = if is_child_asleep(look) { asleep(pid) } else { awake(pid, 0) }
    watch.record(Look { keeper: 1, members: [parent, child], idle: now }, now, now)
  }

  watch.times(interval * 100).asleep_ms
}

test "an idle CPU shows sleep, unless a disk or a quota may be what keeps it idle" {
  expect sleep_among_children(10ms, _ => true) == 990
  expect sleep_among_children(10ms, _ => false) == 0
  expect sleep_among_children(10ms, look => look % 2 == 0) == 0
  expect sleep_among_children(21ms, _ => true) == 0  // The grader was held up too.
}

// A look has three moments, and the program carries on between them.
type Event = naps(u8) | queues(u8) | look_advances

test "however the looks fall, queuing is never taken for sleep" (events: List<Event>) {
  var watch = Stopwatch(cpu: 0), slept_ms = 0, queued_ms = 0
  var moments = 0, began = 0s, seen = asleep(1)
  for event in events {
    now = Duration.from_ms(slept_ms + queued_ms)
    match event {
      :naps(ms) => slept_ms += ms
      :queues(ms) => queued_ms += ms
      :look_advances => {
        match moments % 3 {
          0 => began = now
          1 => seen = asleep(1, runnable_ms: queued_ms)
          else => watch.record(Look { keeper: 1, members: [seen] }, began, now)
        }

        moments += 1
        expect watch.times(now).asleep_ms <= slept_ms
      }
    }
  }
}

test "a program that's only ever seen asleep isn't blamed for its queuing" {
  var watch = Stopwatch(cpu: 0)
  for look in 0..=100 { watch.see(10ms * look, [asleep(1, runnable_ms: 8 * look)]) }
  expect watch.times(1s) == Times { asleep_ms: 200, machine_ms: 800 }
}

test "a program that can't be seen isn't asleep" {
  var watch = Stopwatch(cpu: 0)
  watch.see(1s, [])
  expect watch.times(1s) == Times { machine_ms: 1000 }
}

test "a child counts once, before and after its parent has waited for it" {
  var watch = Stopwatch(cpu: 0)
  watch.see(1s, [asleep(1), awake(2, 30)])
  watch.see(2s, [asleep(1)])
  expect watch.times(2s).processor_ms == 300
  watch.see(3s, [asleep(1, reaped_ticks: 35)])
  expect watch.times(3s).processor_ms == 350
}

test "children that nobody waits for still count, even if they share an ID" {
  var watch = Stopwatch(cpu: 0)
  watch.see(1s, [asleep(1), awake(2, 30)])
  watch.see(2s, [asleep(1), awake(2, 20, start_time: 150)])
  watch.used_at_least(3)
  expect watch.times(2s).processor_ms == 500
}

fn brief(pid: Int, running_us: Size) -> Member {
  running_ns = running_us * 1000
  Member {
    ..awake(pid, 0),
    threads: [Thread { id: pid, is_asleep: true, running_ns, runnable_ns: running_ns }],
  }
}

test "children that are too brief for a tick add up, though nobody waits for them" {
  var watch = Stopwatch(cpu: 0), members: List<Member> = [asleep(1)]
  they_linger = each(true, false)
  for child in 1..=100 {
    if not they_linger { members.truncate(1) }
    members.push(brief(1 + child, 4500))
    watch.see(5ms * child, members)
  }

  untimed_ms = if they_linger { 0 } else { 50 }
  expect watch.times(500ms) == Times { processor_ms: 450, machine_ms: 50, untimed_ms }
}

test "a process's ticks and its threads' times are the same work" {
  var watch = Stopwatch(cpu: 0)
  watch.see(1s, [Member { ..brief(1, 34_000), stat: awake(1, 3).stat }])
  expect watch.times(1s).processor_ms == 34
}

fn ignoring_children(member: Member) -> Member {
  Member { ..member, stat: Stat { ..member.stat, ignores_children: true } }
}

test "time in which unseen children may have been dropped is in doubt, and isn't sleep" {
  var watch = Stopwatch(cpu: 0)
  for look in 0..=100 {
    watch.see(10ms * look, [ignoring_children(asleep(1, runnable_ms: look))])
  }

  expect watch.times(1s) == Times { machine_ms: 1000, untimed_ms: 1000 }
  expect watch.is_losing_time()
}

test "ignoring SIGCHLD costs nothing while the machine starts no process" {
  var watch = Stopwatch(cpu: 0)
  for look in 0..=100 {
    members: List<Member> = [ignoring_children(asleep(1, runnable_ms: 8 * look))]
    watch.record(Look { keeper: 1, members, started: 77 }, 10ms * look, 10ms * look)
  }

  expect watch.times(1s) == Times { asleep_ms: 198, machine_ms: 802, untimed_ms: 10 }
  expect not watch.is_losing_time()
}

test "a program that ignores SIGCHLD can still be seen to sleep" {
  var watch = Stopwatch(cpu: 0)
  watch.see(0s, [ignoring_children(asleep(1))])
  watch.see(5s, [ignoring_children(asleep(1))])
  expect watch.times(5s) == Times { asleep_ms: 5000 }
}

// A running thread's figures only move at the kernel's tick, and it can start a child in between.
test "a program that's awake is in doubt, though its figures haven't changed" {
  var watch = Stopwatch(cpu: 0)
  for look in 0..=3 { watch.see(1ms * look, [ignoring_children(awake(1, 0))]) }
  expect watch.times(3ms) == Times { machine_ms: 3, untimed_ms: 3 }
}

fn process(pid: Int, parent: Int, reaped_faults: Size = 0) -> Member {
  member = awake(pid, 0)
  Member { ..member, stat: Stat { ..member.stat, parent, reaped_faults } }
}

fn is_doubted(looks: [List<Member>]) -> Bool {
  var watch = Stopwatch(cpu: 0)
  for index, members in looks { watch.see(10ms * index, members) }
  watch.times(1s).untimed_ms > 0
}

test "a child that vanishes was dropped, unless somebody waited for it" {
  (keeper, parent, child) = (process(1, 0), process(2, 1), process(3, 2))
  (all, without) = (copy [keeper, parent, child][..], copy [keeper, parent][..])
  expect is_doubted([all, without, without])
  expect is_doubted([all, without, without, without, without])

  expect not is_doubted([all, without, [keeper, process(2, 1, reaped_faults: 9)]])
  expect not is_doubted([all, without, [process(1, 0, reaped_faults: 9), parent]])
  expect not is_doubted([all, all, without, [keeper, process(2, 1, reaped_faults: 9)]])
  expect not is_doubted([all, without, all, without])  // A look can miss a child that's there.
}

// The program works, starts a child that works, or naps, with each step taking up to 255 ms.
type Step = works(u8) | child_works(u8) | child_ends | naps(u8) | stranger_starts | is_looked_at

test "however the looks fall, dropped children's work is within the times" (steps: List<Step>) {
  var watch = Stopwatch(cpu: 0), started = 100, child: Int? = none
  var parent_ms = 0, child_ms = 0, worked_ms = 0, slept_ms = 0
  for step in [Step.is_looked_at] + steps {
    match step {
      :works(ms) => {
        parent_ms += ms
        worked_ms += ms
      }
      :child_works(ms) => {
        if child is none {  // Starting one takes the parent a millisecond.
          started += 1
          child = started
          child_ms = 0
          parent_ms += 1
          worked_ms += 1
        }

        child_ms += ms
        worked_ms += ms
      }
      :child_ends => child = none
      :naps(ms) => slept_ms += ms
      :stranger_starts => started += 1
      :is_looked_at => {}
    }

    now = Duration.from_ms(worked_ms + slept_ms)
    if step == :is_looked_at {
      var members: List<Member> = [ignoring_children(brief(1, 1000 * parent_ms))]
      if child is some(pid) { members.push(brief(pid, 1000 * child_ms)) }
      watch.record(Look { keeper: 1, members, started }, now, now)
    }

    times = watch.times(now)
    expect times.processor_ms <= worked_ms <= times.most_processor_ms()
    expect times.asleep_ms <= slept_ms
  }
}
