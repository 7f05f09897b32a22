// Splits a run's time into processor time, sleep, and waiting for the machine.
//
// The kernel counts the first. Sleep is only counted when it's seen, and all that's left over goes
// to the machine. So a stall of any kind, even of the grader itself, isn't blamed on the student.
import ./processes { Member }
import ./run { Times }

// A program that's found asleep, but has run since the last look, may have just dozed off. So such
// a look counts for no more than this, however long ago the last one was.
const max_credit = 100ms

pub type Stopwatch {
  last_look: List<Member> = [],
  last_look_at: Duration = 0s,
  asleep: Duration = 0s,
  // The processor time of every process that's been seen, by its ID and start time, and their sum.
  ticks_seen: Map<(Int, Int), Size> = Map(),
  total_ticks_seen: Size = 0,
  processor_ms: Size = 0,
}

pub fn Stopwatch.new() -> Stopwatch { Stopwatch {} }

fn is_all_asleep(members: [Member]) -> Bool {
  not members.is_empty() and members.all(member => member.threads.all(thread => thread.is_asleep))
}

// Looks at the program, `elapsed` after it started.
pub fn Stopwatch.look<E>(edit self, elapsed: Duration, tree: fn() -> List<Member> fails E) {
  members = tree()
  interval = elapsed - @last_look_at
  if is_all_asleep(members) {
    if members == @last_look {
      @asleep += interval
    } else if members == tree() {
      // Threads are read one at a time, so two that take turns can both be caught asleep. Only a
      // second look that finds nothing changed shows that they were asleep together.
      @asleep += min(interval, max_credit)
    }
  }

  @count_ticks(members)
  @last_look = members
  @last_look_at = elapsed
}

// Both totals can only be too low. The first misses processes that lived between two looks, and the
// second misses children whose parent ignores SIGCHLD, since their time isn't passed up to it.
fn Stopwatch.count_ticks(edit self, members: [Member]) {
  for member in members {
    edit seen = @ticks_seen.get_or_insert((member.pid, member.stat.start_time), 0)
    if member.stat.own_ticks > seen {
      @total_ticks_seen += member.stat.own_ticks - seen
      seen = member.stat.own_ticks
    }
  }

  in_tree = members.sum(member => member.stat.own_ticks + member.stat.reaped_ticks)
  @used_at_least(max(@total_ticks_seen, in_tree) * processes.ms_per_tick)
}

pub fn Stopwatch.used_at_least(edit self, processor_ms: Size) {
  @processor_ms = max(@processor_ms, processor_ms)
}

pub fn Stopwatch.times(self, elapsed: Duration) -> Times {
  require @asleep >= 0s

  // Waiting is never added to processor time, and no time is lost or counted twice.
  claim result.processor_ms == @processor_ms
  claim result.asleep_ms <= @asleep.ms()
  claim result.processor_ms + result.machine_ms + result.asleep_ms
    == max(elapsed.ms(), @processor_ms)

  // A program that has moved itself onto several CPUs can use more time than has elapsed.
  waiting_ms = max(elapsed.ms() - @processor_ms, 0)
  asleep_ms = min(@asleep.ms(), waiting_ms)
  Times { processor_ms: @processor_ms, machine_ms: waiting_ms - asleep_ms, asleep_ms }
}
