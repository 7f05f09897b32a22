// Splits a run's time into processor time, sleep, and waiting for the machine.
//
// The kernel counts the first. Sleep is only counted when it's seen, and all that's left over goes
// to the machine. So a stall of any kind, even of the grader itself, isn't blamed on the student.
//
// The kernel drops a child's time when it ends, if its parent has declined to wait for children.
// Only what the looks saw of it is then known, so some of what's left over may have been work.
import ./processes { Member }
import ./run { Times }

// The kernel doesn't time every kind of stall. So a program that has run since the last look is
// taken to have slept for no more than this, however long ago that look was.
const max_credit = 100ms

// If a CPU was idle for longer than this between two looks, the grader was held up, and the program
// may have been too.
const max_idle = 20ms

// The program's processes and their keeper, and the machine's `processes.counters` just after they
// were read. `keeper` is its process ID.
pub data Look { keeper: Int?, members: List<Member>, started: Int = 0, idle: Duration? = none }

const nothing_seen = Look { keeper: none, members: [] }

// The keeper is the grader's, so neither its RAM nor the CPU that it's on is the program's.
pub fn Look.is_keeper(self, member: Member) -> Bool { member.pid == @keeper }

pub type Stopwatch {
  last: Look = nothing_seen,
  before_last: Look = nothing_seen,
  counted_until: Duration = 0s,
  // The CPU that the program was started on, and any others that it's been seen on.
  cpus: Set<Int>,
  work: Work = Work {},
  sleep: Sleep = Sleep {},
  dropping: Dropping = Dropping {},
}

pub fn Stopwatch.new(cpu: Int) -> Stopwatch { Stopwatch { cpus: Set.of([cpu]) } }

// Records a look at the program, which took from `began` to `ended`, counting from its start.
pub fn Stopwatch.record(edit self, take look: Look, began: Duration, ended: Duration) {
  for member in look.members {
    if not look.is_keeper(member) { @cpus.add(member.stat.cpu) }
  }

  interval = began - @counted_until
  @work.count(look.members)
  slept = @sleep.count(@last, look, interval, is_on_one_cpu: @cpus.size == 1)
  @dropping.count(@before_last, @last, look, interval, slept)

  // If the figures have changed, they may include what the program did during the look.
  @counted_until = if look.members == @last.members { began } else { ended }
  @before_last = replace(edit @last, look)
}

pub fn Stopwatch.processor_ms(self) -> Size { @work.processor_ms }

pub fn Stopwatch.used_at_least(edit self, processor_ms: Size) { @work.raise_to(processor_ms) }

// Whether work is likely to go uncounted before the next look.
pub fn Stopwatch.is_losing_time(self) -> Bool { @dropping.is_noticed and not @dropping.is_calm }

pub fn Stopwatch.times(self, elapsed: Duration) -> Times {
  require 0s <= @dropping.calm_asleep <= @sleep.seen

  // Waiting is never added to processor time, and no time is lost or counted twice.
  claim result.processor_ms == @work.processor_ms
  claim result.asleep_ms <= max(@sleep.seen, @sleep.idle).ms()
  claim result.processor_ms + result.machine_ms + result.asleep_ms
    == max(elapsed.ms(), @work.processor_ms)

  // Only a program that drops its children is doubted, and on one CPU only for its waiting.
  claim @dropping.is_noticed or result.untimed_ms == 0
  claim if @cpus.size == 1 { result.untimed_ms <= result.machine_ms }

  // Both measures of sleep can only be too low.
  asleep = if @dropping.is_noticed { @dropping.calm_asleep } else { max(@sleep.seen, @sleep.idle) }
  in_doubt = if @dropping.is_noticed { elapsed - @dropping.calm } else { 0s }

  // A program that has moved itself onto several CPUs can use more time than has elapsed.
  waiting_ms = max(elapsed.ms() - @work.processor_ms, 0)
  asleep_ms = min(asleep.ms(), waiting_ms)
  machine_ms = waiting_ms - asleep_ms

  // Its children may have been working on each of those CPUs, whenever it wasn't asleep.
  spare_ms = max(@cpus.size * (elapsed.ms() - asleep_ms) - @work.processor_ms, 0)
  untimed_ms = (@cpus.size * in_doubt.ms()).clamp(0, spare_ms)
  Times { processor_ms: @work.processor_ms, machine_ms, asleep_ms, untimed_ms }
}

// The processor time that the program is known to have used.
type Work {
  // The time of every process that's been seen, by its ID and start time, and their sum.
  ns_seen: Map<(Int, Int), Int> = Map(),
  total_ns_seen: Int = 0,
  processor_ms: Size = 0,
}

// Both totals can only be too low. The first misses processes that lived between two looks, and the
// second misses children that were dropped.
fn Work.count(edit self, members: [Member]) {
  for member in members {
    edit seen = @ns_seen.get_or_insert(member.identity(), 0)
    more = max(member.own_ns() - seen, 0)
    seen += more
    @total_ns_seen += more
  }

  in_tree = members.sum(member => member.own_ns() + member.reaped_ns())
  @raise_to(max(@total_ns_seen, in_tree) / 1_000_000)
}

fn Work.raise_to(edit self, processor_ms: Size) { @processor_ms = max(@processor_ms, processor_ms) }

// Two measures of the program's sleep.
type Sleep {
  // What its threads' figures show.
  seen: Duration = 0s,
  // What its CPU's idle time shows. This starts at minus a tick, which is the most that the
  // kernel's rounding can add to all of that time.
  idle: Duration = 0s - processes.tick,
}

// Returns the sleep that was seen between these two looks.
fn Sleep.count(
  edit self,
  earlier: Look,
  later: Look,
  interval: Duration,
  is_on_one_cpu: Bool,
) -> Duration {
  slept = sleep_between(earlier.members, later.members, interval)
  @seen += slept
  if is_on_one_cpu { @idle += idle_between(earlier, later) }
  slept
}

fn is_all_asleep(members: [Member]) -> Bool {
  not members.is_empty() and members.all(member => member.threads.all(thread => thread.is_asleep))
}

// This changes when a thread comes or goes, or a child has lived between two looks.
fn membership(members: [Member]) -> List<(Int, Int)> {
  members.flat_map(member => member.threads.map(thread => (thread.id, member.stat.reaped_faults)))
}

fn runnable_ns(members: [Member]) -> Int {
  members.sum(member => member.threads.sum(thread => thread.runnable_ns))
}

// Finding a program asleep doesn't show that it slept for the whole interval: on a shared CPU,
// that's just when the grader gets a turn. So the time that its threads ran or queued is taken off.
// One that has ended takes its figures with it, and then nothing is counted.
fn sleep_between(earlier: [Member], later: [Member], interval: Duration) -> Duration {
  if not is_all_asleep(later) or membership(later) != membership(earlier) { return 0s }
  if later == earlier { return interval }

  runnable = 1us * (runnable_ns(later) - runnable_ns(earlier)).ceil_div(1000)
  (interval - runnable).clamp(0s, max_credit)
}

// This still shows sleep when threads or children come and go, since none can have been queuing for
// a CPU that was idle. But a disk or a quota can also leave it idle, so the program has to be seen
// asleep on both sides.
fn idle_between(earlier: Look, later: Look) -> Duration {
  if not is_all_asleep(earlier.members) or not is_all_asleep(later.members) { return 0s }
  (some(from), some(to)) = (earlier.idle, later.idle) else return 0s
  if to - from <= max_idle { to - from } else { 0s }
}

// Whether the program drops its children, and how much of its time can't have hidden one.
type Dropping {
  is_noticed: Bool = false,
  // An interval between looks is calm if none of the program's processes can have come or gone in
  // it. This is about the latest one.
  is_calm: Bool = false,
  // The total of the calm intervals, and the sleep that was seen in them.
  calm: Duration = 0s,
  calm_asleep: Duration = 0s,
}

// Takes the latest three looks in order, with the time and the sleep between the last two.
fn Dropping.count(
  edit self,
  first: Look,
  second: Look,
  third: Look,
  interval: Duration,
  slept: Duration,
) {
  @is_noticed = @is_noticed
    or third.members.any(member => member.stat.ignores_children)
    or has_dropped_a_child(first, second, third)

  @is_calm = was_calm(first, second, third)
  if @is_calm {
    @calm += interval
    @calm_asleep += slept
  }
}

// Since the second look, either the program hasn't run at all, or nothing on the machine has
// started a process. The count is from the first, since a child that started during the second may
// be missing from it.
fn was_calm(first: Look, second: Look, third: Look) -> Bool {
  not third.members.is_empty()
    and membership(third.members) == membership(second.members)
    and (third.started == first.started
      or (is_all_asleep(third.members) and third.members == second.members))
}

// Whether a child has ended, and neither its parent nor the keeper has waited for it. That's the
// only sign of SA_NOCLDWAIT. It takes a third look, since the second may have read the parent too
// soon.
fn has_dropped_a_child(first: Look, second: Look, third: Look) -> Bool {
  keeper = first.keeper else return false
  in_second = Set.of(second.members.map(member => member.identity()))
  in_third = Map.of(third.members, member => (member.identity(), member.stat.reaped_faults))
  var waited_for_none = Set<Int>()
  for member in first.members {
    if in_third.get(member.identity()) == member.stat.reaped_faults {
      waited_for_none.add(member.pid)
    }
  }

  waited_for_none.has(keeper) and first.members.any(child => {
    has_ended = not in_second.has(child.identity()) and not in_third.has(child.identity())
    has_ended and waited_for_none.has(child.stat.parent)
  })
}
