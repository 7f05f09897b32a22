// Chooses the CPU for an attempt. The calibrations and the program all run on that one, because a
// computer's cores can differ in speed.
import io
import tasks
import unix { Process }

const watch_time = 100ms

// How long a CPU has had nothing to run. The kernel counts that apart from the rest while something
// that last ran there is waiting for a disk.
pub data Idleness { cpu: Int, idle_ticks: Int, disk_wait_ticks: Int }

// A CPU's line in /proc/stat is like "cpu2 USER NICE SYSTEM IDLE IOWAIT …".
pub fn parse_line(line: [u8]) -> Idleness? {
  [name, _, _, _, idle, iowait, ..] = line.words().list() else return none
  Idleness {
    cpu: try name.strip_prefix("cpu")?.to_int(),
    idle_ticks: try idle.to_int(),
    disk_wait_ticks: try iowait.to_int(),
  }
}

// The ticks in which each CPU could have run a program. Those include its waits for a disk, which
// `processes.idle_time` leaves out.
fn free_ticks(stat: Str) -> Map<Int, Size> {
  Map.of_pairs(stat.lines().filter_map(line => {
    found = try parse_line(line)
    (found.cpu, try Size.of(try found.idle_ticks.checked_add(found.disk_wait_ticks)))
  }))
}

// Returns the allowed CPUs that were free for longest, give or take a tick. In a container,
// /proc/stat may not list them all, and one that it leaves out isn't known to be free.
fn quietest(allowed: [Int], earlier: Map<Int, Size>, later: Map<Int, Size>) -> List<Int> {
  most = allowed.map(cpu => free_between(cpu, earlier, later)).max() else return []
  allowed.filter(cpu => free_between(cpu, earlier, later) >= most - 1)
}

fn free_between(cpu: Int, earlier: Map<Int, Size>, later: Map<Int, Size>) -> Int {
  if earlier.get(cpu) is some(from) and later.get(cpu) is some(to) { to - from } else { 0 }
}

// Ties are broken at random, so that graders which start together tend to spread out.
pub fn choose() -> Int {
  earlier = free_ticks(io.read_text("/proc/stat"))
  _ = tasks.sleep(watch_time)
  later = free_ticks(io.read_text("/proc/stat"))
  choices = quietest(Process.cpus(), earlier, later)
  choices[Random.below(choices.size)]
}
