// Splits a run's time into processor time, sleep, and waiting for the machine.
//
// The kernel counts the first. Sleep is only counted when it's seen, and all that's left over goes
// to the machine. So a stall of any kind, even of the grader itself, isn't blamed on the student.
import ./processes { Member }
import ./run { Times }

// The kernel doesn't time every kind of stall. So a program that has run since the last look is
// taken to have slept for no more than this, however long ago that look was.
const max_credit = 100ms

pub type Stopwatch {
  last_look: List<Member> = [],
  counted_until: Duration = 0s,
  asleep: Duration = 0s,
  // The processor time of every process that's been seen, by its ID and start time, and their sum.
  ns_seen: Map<(Int, Int), Int> = Map(),
  total_ns_seen: Int = 0,
  processor_ms: Size = 0,
}

pub fn Stopwatch.new() -> Stopwatch { Stopwatch {} }

fn is_all_asleep(members: [Member]) -> Bool {
  not members.is_empty() and members.all(member => member.threads.all(thread => thread.is_asleep))
}

// This changes when a thread comes or goes, or a child has lived between two looks.
fn roster(members: [Member]) -> List<(Int, Int)> {
  members.flat_map(member => member.threads.map(thread => (thread.id, member.stat.reaped_faults)))
}

fn busy_ns(members: [Member]) -> Int {
  members.sum(member => member.threads.sum(thread => thread.busy_ns))
}

// Finding a program asleep doesn't show that it slept for the whole interval: on a shared CPU,
// that's just when the grader gets a turn. So the time that its threads ran or queued is taken off.
// One that has ended takes its figures with it, and then nothing is counted.
fn sleep_between(earlier: [Member], later: [Member], interval: Duration) -> Duration {
  if not is_all_asleep(later) or roster(later) != roster(earlier) { return 0s }
  if later == earlier { return interval }

  busy = 1us * (busy_ns(later) - busy_ns(earlier)).ceil_div(1000)
  (interval - busy).clamp(0s, max_credit)
}

// Records a look at the program, which took from `began` to `ended`, counting from its start.
pub fn Stopwatch.look(edit self, take members: List<Member>, began: Duration, ended: Duration) {
  @asleep += sleep_between(@last_look, members, began - @counted_until)

  // If the figures have changed, they may include what the program did during the look.
  @counted_until = if members == @last_look { began } else { ended }
  @count_work(members)
  @last_look = members
}

// Both totals can only be too low. The first misses processes that lived between two looks, and the
// second misses children whose parent ignores SIGCHLD, since their time isn't passed up to it.
fn Stopwatch.count_work(edit self, members: [Member]) {
  for member in members {
    edit seen = @ns_seen.get_or_insert((member.pid, member.stat.start_time), 0)
    more = max(member.own_ns() - seen, 0)
    seen += more
    @total_ns_seen += more
  }

  in_tree = members.sum(member => member.own_ns() + member.reaped_ns())
  @used_at_least(max(@total_ns_seen, in_tree) / 1_000_000)
}

pub fn Stopwatch.used_at_least(edit self, processor_ms: Size) {
  @processor_ms = max(@processor_ms, processor_ms)
}

pub fn Stopwatch.times(self, elapsed: Duration) -> Times {
  require @asleep >= 0s

  // Waiting is never added to processor time, and no time is lost or counted twice.
  claim result.processor_ms == @processor_ms
  claim result.asleep_ms <= @asleep.ms()
  claim result.processor_ms + result.machine_ms + result.asleep_ms
    == max(elapsed.ms(), @processor_ms)

  // A program that has moved itself onto several CPUs can use more time than has elapsed.
  waiting_ms = max(elapsed.ms() - @processor_ms, 0)
  asleep_ms = min(@asleep.ms(), waiting_ms)
  Times { processor_ms: @processor_ms, machine_ms: waiting_ms - asleep_ms, asleep_ms }
}
