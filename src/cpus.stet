// Chooses the CPU for an attempt. The calibrations and the program all run on that one, because a
// computer's cores can differ in speed.
import io
import tasks
import unix { Process }

const watch_time = 100ms

// Reads the ticks that each CPU has spent idle from /proc/stat, whose lines are like
// "cpu2 USER NICE SYSTEM IDLE IOWAIT …".
fn idle_ticks(stat: Str) -> Map<Int, Size> {
  Map.of_pairs(stat.lines().filter_map(line => {
    [name, _, _, _, idle, iowait, ..] = line.words().list() else return none
    cpu = try (try name.strip_prefix("cpu")).to_int()
    (cpu, try Size.of(try (try idle.to_int()).checked_add(try iowait.to_int())))
  }))
}

// Returns the allowed CPUs that were idle for longest, give or take a tick. In a container,
// /proc/stat may not list them all, and one that it leaves out isn't known to be idle.
fn quietest(allowed: [Int], earlier: Map<Int, Size>, later: Map<Int, Size>) -> List<Int> {
  most = allowed.map(cpu => idle_between(cpu, earlier, later)).max() else return []
  allowed.filter(cpu => idle_between(cpu, earlier, later) >= most - 1)
}

fn idle_between(cpu: Int, earlier: Map<Int, Size>, later: Map<Int, Size>) -> Int {
  if earlier.get(cpu) is some(from) and later.get(cpu) is some(to) { to - from } else { 0 }
}

// Ties are broken at random, so that graders which start together tend to spread out.
pub fn choose() -> Int {
  earlier = idle_ticks(io.read_text("/proc/stat"))
  _ = tasks.sleep(watch_time)
  later = idle_ticks(io.read_text("/proc/stat"))
  choices = quietest(Process.cpus(), earlier, later)
  choices[Random.below(choices.size)]
}
