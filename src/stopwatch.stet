// Splits a run's time into processor time, sleep, and waiting for the machine.
//
// The kernel counts the first. Sleep is only counted when it's seen, and all that's left over goes
// to the machine. So a stall of any kind, even of the grader itself, isn't blamed on the student.
//
// The kernel drops a child's time when it ends, if its parent has declined to wait for children.
// Only what the looks saw of it is then known, so some of what's left over may have been work.
import ./processes { Member }
import ./run { Times }

// The kernel doesn't time every kind of stall. So a program that has run since the last look is
// taken to have slept for no more than this, however long ago that look was.
const max_credit = 100ms

// If a CPU was idle for longer than this between two looks, the grader was held up, and the program
// may have been too.
const max_idle = 20ms

// The keeper and then the program's processes, and the machine's `processes.counters` just after
// they were read.
pub data Look { members: List<Member> = [], started: Int = 0, idle: Duration? = none }

pub type Stopwatch {
  last: Look = Look {},
  before_last: Look = Look {},
  counted_until: Duration = 0s,
  asleep: Duration = 0s,
  // A second measure of its sleep, from `idle_between`. It starts at minus a tick, which is the
  // most that the kernel's rounding can add to all of its CPU's idle time.
  idle: Duration = 0s - processes.tick,
  // The time between looks in which none of its processes can have come or gone, and the sleep in
  // that time.
  calm: Duration = 0s,
  calm_asleep: Duration = 0s,
  is_calm: Bool = false,
  drops_children: Bool = false,
  // The CPU that the program was started on, and any others that it's been seen on.
  cpus: Set<Int>,
  // The processor time of every process that's been seen, by its ID and start time, and their sum.
  ns_seen: Map<(Int, Int), Int> = Map(),
  total_ns_seen: Int = 0,
  pub readonly processor_ms: Size = 0,
}

pub fn Stopwatch.new(cpu: Int) -> Stopwatch { Stopwatch { cpus: Set.of([cpu]) } }

fn is_all_asleep(members: [Member]) -> Bool {
  not members.is_empty() and members.all(member => member.threads.all(thread => thread.is_asleep))
}

// This changes when a thread comes or goes, or a child has lived between two looks.
fn membership(members: [Member]) -> List<(Int, Int)> {
  members.flat_map(member => member.threads.map(thread => (thread.id, member.stat.reaped_faults)))
}

fn runnable_ns(members: [Member]) -> Int {
  members.sum(member => member.threads.sum(thread => thread.runnable_ns))
}

// Finding a program asleep doesn't show that it slept for the whole interval: on a shared CPU,
// that's just when the grader gets a turn. So the time that its threads ran or queued is taken off.
// One that has ended takes its figures with it, and then nothing is counted.
fn sleep_between(earlier: [Member], later: [Member], interval: Duration) -> Duration {
  if not is_all_asleep(later) or membership(later) != membership(earlier) { return 0s }
  if later == earlier { return interval }

  runnable = 1us * (runnable_ns(later) - runnable_ns(earlier)).ceil_div(1000)
  (interval - runnable).clamp(0s, max_credit)
}

// This still shows sleep when threads or children come and go, since none can have been queuing for
// a CPU that was idle. But a disk or a quota can also leave it idle, so the program has to be seen
// asleep on both sides.
fn idle_between(earlier: Look, later: Look) -> Duration {
  if not is_all_asleep(earlier.members) or not is_all_asleep(later.members) { return 0s }
  (some(from), some(to)) = (earlier.idle, later.idle) else return 0s
  if to - from <= max_idle { to - from } else { 0s }
}

// Whether a child has ended, and neither its parent nor the keeper has waited for it. That's the
// only sign of SA_NOCLDWAIT. It takes a third look, since the second may have read the parent too
// soon.
fn has_dropped_a_child(first: [Member], second: [Member], third: [Member]) -> Bool {
  keeper = first.first() else return false
  in_second = Set.of(second.map(member => member.identity()))
  in_third = Map.of(third, member => (member.identity(), member.stat.reaped_faults))
  var waited_for_none = Set<Int>()
  for member in first {
    if in_third.get(member.identity()) == member.stat.reaped_faults {
      waited_for_none.add(member.pid)
    }
  }

  waited_for_none.has(keeper.pid) and first.any(child => {
    has_ended = not in_second.has(child.identity()) and not in_third.has(child.identity())
    has_ended and waited_for_none.has(child.stat.parent)
  })
}

// Either the program hasn't run at all, or nothing on the machine has started a process. The count
// is from before the last look, since a child that started during that one may be missing from it.
fn Stopwatch.was_calm_until(self, look: Look) -> Bool {
  not look.members.is_empty()
    and membership(look.members) == membership(@last.members)
    and (look.started == @before_last.started
      or (is_all_asleep(look.members) and look.members == @last.members))
}

// Records a look at the program, which took from `began` to `ended`, counting from its start.
pub fn Stopwatch.record(edit self, take look: Look, began: Duration, ended: Duration) {
  interval = began - @counted_until
  slept = sleep_between(@last.members, look.members, interval)
  @asleep += slept
  @is_calm = @was_calm_until(look)
  if @is_calm {
    @calm += interval
    @calm_asleep += slept
  }

  @drops_children = @drops_children
    or look.members.any(member => member.stat.ignores_children)
    or has_dropped_a_child(@before_last.members, @last.members, look.members)

  for index, member in look.members {
    if index > 0 { @cpus.add(member.stat.cpu) }
  }

  if @cpus.size == 1 { @idle += idle_between(@last, look) }

  // If the figures have changed, they may include what the program did during the look.
  @counted_until = if look.members == @last.members { began } else { ended }
  @count_work(look.members)
  @before_last = replace(edit @last, look)
}

// Whether work is likely to go uncounted before the next look.
pub fn Stopwatch.is_losing_time(self) -> Bool { @drops_children and not @is_calm }

// Both totals can only be too low. The first misses processes that lived between two looks, and the
// second misses children that were dropped.
fn Stopwatch.count_work(edit self, members: [Member]) {
  for member in members {
    edit seen = @ns_seen.get_or_insert(member.identity(), 0)
    more = max(member.own_ns() - seen, 0)
    seen += more
    @total_ns_seen += more
  }

  in_tree = members.sum(member => member.own_ns() + member.reaped_ns())
  @used_at_least(max(@total_ns_seen, in_tree) / 1_000_000)
}

pub fn Stopwatch.used_at_least(edit self, processor_ms: Size) {
  @processor_ms = max(@processor_ms, processor_ms)
}

pub fn Stopwatch.times(self, elapsed: Duration) -> Times {
  require 0s <= @calm_asleep <= @asleep

  // Waiting is never added to processor time, and no time is lost or counted twice.
  claim result.processor_ms == @processor_ms
  claim result.asleep_ms <= max(@asleep, @idle).ms()
  claim result.processor_ms + result.machine_ms + result.asleep_ms
    == max(elapsed.ms(), @processor_ms)

  // Only a program that drops its children is doubted, and on one CPU only for its waiting.
  claim @drops_children or result.untimed_ms == 0
  claim if @cpus.size == 1 { result.untimed_ms <= result.machine_ms }

  // Both measures of sleep can only be too low.
  asleep = if @drops_children { @calm_asleep } else { max(@asleep, @idle) }
  in_doubt = if @drops_children { elapsed - @calm } else { 0s }

  // A program that has moved itself onto several CPUs can use more time than has elapsed.
  waiting_ms = max(elapsed.ms() - @processor_ms, 0)
  asleep_ms = min(asleep.ms(), waiting_ms)
  machine_ms = waiting_ms - asleep_ms

  // Its children may have been working on each of those CPUs, whenever it wasn't asleep.
  spare_ms = max(@cpus.size * (elapsed.ms() - asleep_ms) - @processor_ms, 0)
  untimed_ms = (@cpus.size * in_doubt.ms()).clamp(0, spare_ms)
  Times { processor_ms: @processor_ms, machine_ms, asleep_ms, untimed_ms }
}
