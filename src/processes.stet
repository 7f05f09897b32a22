// Looks at a tree of running processes, through /proc.
import io
import unix { Process, SignalKind }
import ./cpus

// Linux gives processor times in hundredths of a second, whatever its own clock's rate.
pub const tick = 10ms
const ns_per_tick = 1000 * tick.micros()

const sigchld_bit = 1 << (SignalKind.chld.number - 1)

// `running_ns` is the time that it has spent on a processor, and `runnable_ns` adds its time in the
// queue for one. The kernel adds a wait when it's over, so that's only up to date while it's
// asleep.
pub data Thread { id: Int, is_asleep: Bool, running_ns: Size, runnable_ns: Size }

pub data Stat {
  parent: Int,
  start_time: Int,  // This tells it from an earlier process that had the same ID.
  own_ticks: Size,
  reaped_ticks: Size,  // What was used by the children that it has waited for.
  reaped_faults: Size,  // Their page faults, which show even a child that was too brief for a tick.
  ignores_children: Bool,  // It ignores SIGCHLD, so their time isn't passed up to it.
  cpu: Int,  // Where it last ran.
}

pub data Member { pid: Int, stat: Stat, threads: List<Thread> }

pub fn Member.identity(self) -> (Int, Int) { (@pid, @stat.start_time) }

// Ticks leave out up to 20 ms, which is all that a brief process has. Its threads' times are finer,
// but leave out the threads that have ended.
pub fn Member.own_ns(self) -> Int {
  max(@stat.own_ticks * ns_per_tick, @threads.sum(thread => thread.running_ns))
}

pub fn Member.reaped_ns(self) -> Int { @stat.reaped_ticks * ns_per_tick }

pub data Garbled { file: Text }

// A program chooses its own name, which may hold spaces, parentheses and any other bytes.
fn parse_stat(contents: [u8]) -> Stat? {
  (_, after_name) = contents.cut_last(')')
  fields = (try after_name).words().list()
  Stat {
    parent: try field(fields, 4),
    start_time: try field(fields, 22),
    own_ticks: try Size.of((try field(fields, 14)) + (try field(fields, 15))),
    reaped_ticks: try Size.of((try field(fields, 16)) + (try field(fields, 17))),
    reaped_faults: try field(fields, 11),
    ignores_children: ((try field(fields, 33)) & sigchld_bit) != 0,
    cpu: try field(fields, 39),
  }
}

// Fields are numbered as in proc(5), where the first one after the name is 3.
fn field(fields: [[u8]], number: Int) -> Size? {
  Size.of(try (try fields.get(number - 3)).to_int())
}

fn parse_thread(id: Int, status: [u8], schedstat: [u8]) -> Thread? {
  state = try (try status_value(status, "State:")).first()
  [running, queued, ..] = schedstat.words().list() else return none
  running_ns = try Size.of(try running.to_int())
  runnable_ns = try Size.of(try running_ns.checked_add(try queued.to_int()))

  // R is running or waiting for a processor, and D is waiting for a disk. In any other state the
  // machine isn't what's holding it up.
  Thread { id, is_asleep: state is not 'R' | 'D', running_ns, runnable_ns }
}

fn status_value(status: [u8], label: Str) -> [u8]? {
  for line in status.split('\n') {
    if line.strip_prefix(label) is some(value) { return value.trim() }
  }

  none
}

// Reads something in the folder of a process or a thread, which may end at any moment. Returns none
// if it has. If it ends during the read, the reason for the failure isn't always `missing`.
fn unless_gone<T: Owned>(folder: Path, look: fn() -> T fails io.Error) -> T? {
  look() catch e {
    if e.reason is :missing or not io.exists(folder) { return none }
    fail e
  }
}

fn read_in(folder: Path, name: Str) -> List<u8>? {
  unless_gone(folder, () => io.read("{folder}/{name}"))
}

// A process in state X is being collected, and its time may already have been added to its
// parent's.
fn is_being_collected(contents: [u8]) -> Bool {
  contents.cut_last(')') is (_, some(after_name)) and after_name.starts_with(" X")
}

// Returns none if the process is gone, or is being collected.
pub fn stat(pid: Int) -> Stat? {
  contents = try read_in("/proc/{pid}", "stat")
  if is_being_collected(contents) { return none }
  parse_stat(contents) else fail Garbled { file: "/proc/{pid}/stat" }
}

// Also adds its children to `found`.
fn look_at(pid: Int, edit found: List<Int>) -> Member? {
  var member = Member { pid, stat: try stat(pid), threads: [] }
  for name in try unless_gone("/proc/{pid}", () => io.list_names("/proc/{pid}/task")) {
    id = name.to_int() else fail Garbled { file: "/proc/{pid}/task" }
    folder: Path = "/proc/{pid}/task/{id}"
    status = read_in(folder, "status") else continue
    schedstat = read_in(folder, "schedstat") else continue
    thread = parse_thread(id, status, schedstat) else fail Garbled { file: "/proc/{pid}/task/{id}" }
    member.threads.push(thread)

    children = read_in(folder, "children") else continue
    for child in children.words() {
      found.push(child.to_int() else fail Garbled { file: "/proc/{pid}/task/{id}/children" })
    }
  }

  member
}

// Returns `root` and its descendants. A parent is read before its children, so a child that ends
// meanwhile may be missed, but is never counted both by itself and in its parent's `reaped_ticks`.
pub fn tree(root: Int) -> List<Member> {
  var members = List<Member>(), pending: List<Int> = [root], seen = Set<Int>()
  while pending.pop() is some(pid) {
    if seen.has(pid) { continue }
    seen.add(pid)
    if look_at(pid, edit pending) is some(member) { members.push(member) }
  }

  members
}

// Linux's kB is 1024 bytes.
fn parse_bytes(amount: [u8]) -> Size? {
  kibibytes = try amount.strip_suffix(" kB")?.to_int()
  Size.of(try kibibytes.checked_mul(1024))
}

// Each thread shows the whole process's figure, but one that has ended shows none. That may be the
// main thread, while the others go on.
fn Member.resident_bytes(self) -> Size {
  for thread in @threads {
    status = read_in("/proc/{@pid}/task/{thread.id}", "status") else continue
    resident = status_value(status, "VmRSS:") else continue
    return parse_bytes(resident) else fail Garbled { file: "/proc/{@pid}/task/{thread.id}/status" }
  }

  0
}

// Processes are read one by one, so RAM that one frees and another then fills could count twice.
// A total that's over is therefore read again, and each counts for what it held both times.
pub fn hold_more_than(members: [Member], max_bytes: Size) -> Bool {
  first_reading = members.map(member => member.resident_bytes())
  if first_reading.sum() <= max_bytes { return false }

  var held = 0
  for index, member in members { held += min(first_reading[index], member.resident_bytes()) }
  held > max_bytes
}

// What the machine has counted since it booted.
pub data Counters {
  // The processes and threads that have been started, by anyone.
  started: Int,
  // How long one CPU has had nothing to run, and no disk to wait for. A container may not list it.
  idle: Duration?,
}

pub fn counters(cpu: Int) -> Counters {
  contents = io.read("/proc/stat")
  Counters {
    started: status_value(contents, "processes ")?.to_int()
      else fail Garbled { file: "/proc/stat" },
    idle: idle_time(contents, cpu),
  }
}

// This is taken as a sign of sleep, so unlike `cpus.free_ticks`, it leaves out waits for a disk.
// Those may be the program's own, and they count as waiting for the machine.
fn idle_time(contents: [u8], cpu: Int) -> Duration? {
  label = "cpu{cpu} "
  own_line = try contents.split('\n').first_where(line => line.starts_with(label))
  tick * (try cpus.parse_line(own_line)).idle_ticks
}

// Fails on a kernel that was built without these files, where every thread would seem to have
// ended.
pub fn check_support() {
  pid = Process.pid()
  _ = io.read("/proc/{pid}/task/{pid}/children")
  _ = io.read("/proc/{pid}/task/{pid}/schedstat")
}
