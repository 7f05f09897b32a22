import system { FakeDisk }

fn numbers(ignored_signals: Int = 0) -> Text {
  "S 7 9 9 0 -1 4194304 135 46 0 0 11 2 30 4 20 0 1 0 16637 2654208 382 "
    + "18446744073709551615 1 1 1 0 0 0 0 {ignored_signals} 65536 1 0 0 17 1\n"
}

test "a program can't forge its times by its name" {
  name = each(copy "sort".bytes, copy "a) R 1 1 1 1 1".bytes, [0xff, '\n', ')'])
  expect parse_stat(concat(["9 (", name, ") ", numbers()])) == Stat {
    parent: 7,
    start_time: 16_637,
    own_ticks: 13,
    reaped_ticks: 34,
    reaped_faults: 46,
    ignores_children: false,
    cpu: 1,
  }
}

test "SIGCHLD is told from the other signals that a program may ignore" {
  (signals, expected) = each((0x1_0000, true), (0x1_1006, true), (0x7ffe_ffff, false))
  expect parse_stat("9 (sort) {numbers(signals)}")?.ignores_children == expected
}

test "a line that's cut short isn't taken for a process" {
  expect parse_stat(each("", "9 (sort", "9 (sort) S 7 9")) is none
}

const schedstat = "700 50 3\n"

fn status(state: Str) -> Text {
  "Name:\tState: R\nState:\t{state}\nvoluntary_ctxt_switches:\t5\nnonvoluntary_ctxt_switches:\t8\n"
}

test "a thread that wants a processor or a disk isn't asleep" {
  expect parse_thread(9, status(each("R (running)", "D (disk sleep)")), schedstat)
    == Thread { id: 9, is_asleep: false, running_ns: 700, runnable_ns: 750 }
}

test "a thread that's sleeping, stopped or finished is asleep" {
  expect parse_thread(9, status(each("S (sleeping)", "T (stopped)", "Z (zombie)")), schedstat)
    == Thread { id: 9, is_asleep: true, running_ns: 700, runnable_ns: 750 }
}

// Each thread is given as its process, its own ID and its children.
fn proc_with(threads: [(Int, Int, Str)]) -> FakeDisk {
  var disk = FakeDisk.new()
  for (pid, id, children) in threads {
    disk.files["/proc/{pid}/stat"] = concat(["{pid} (sort) ", numbers()])
    disk.files["/proc/{pid}/task/{id}/status"] = status("S (sleeping)").into_bytes()
    disk.files["/proc/{pid}/task/{id}/schedstat"] = copy schedstat.bytes
    disk.files["/proc/{pid}/task/{id}/children"] = copy children.bytes
  }

  disk
}

// Process 40 has just ended, 30 is listed by two parents, and 50 is somebody else's.
test "a tree has every thread's descendants, once each"
    with Fs, Disk, FileInfo, FileControl = proc_with([
      (10, 10, "20 "),
      (10, 11, "30 40 "),
      (20, 20, "30 "),
      (30, 30, ""),
      (50, 50, ""),
    ]) {
  members = tree(10)
  expect members.map(member => member.pid).sorted() == [10, 20, 30]
  expect members[0].threads.map(thread => thread.id) == [10, 11]
  expect tree(40).is_empty()
}

test "the machine's count of processes is read, and never guessed"
    with Fs, Disk, FileInfo, FileControl = FakeDisk.new() {
  Fs.files["/proc/stat"] = copy "ctxt 99\nprocesses 5120\nprocs_running 2\n".bytes
  expect counters(0).started == 5120
  Fs.files["/proc/stat"] = copy "ctxt 99\n".bytes
  expect counters(0) fails Garbled { .. }
}

test "a CPU's idle time is its own, and leaves out waiting for a disk"
    with Fs, Disk, FileInfo, FileControl = FakeDisk.new() {
  stat = "cpu  9 0 9 999 9 0\ncpu12 1 0 1 500 2 0\ncpu1 1 0 1 813 7 0\nprocesses 5120\n"
  Fs.files["/proc/stat"] = copy stat.bytes
  expect counters(1).idle == 8130ms
  expect counters(2).idle is none
}

// Adds a process that has one thread.
fn show(edit disk: FakeDisk, pid: Int, state: Str, own: Int, reaped: Int, children: Str = "") {
  line = "{pid} (sort) {state}{numbers()[1..]}".replace(" 11 2 30 4 ", " {own} 0 {reaped} 0 ")
  disk.files["/proc/{pid}/stat"] = line.into_bytes()
  disk.files["/proc/{pid}/task/{pid}/status"] = status(state).into_bytes()
  disk.files["/proc/{pid}/task/{pid}/schedstat"] = copy schedstat.bytes
  disk.files["/proc/{pid}/task/{pid}/children"] = copy children.bytes
}

fn ticks_in_tree(take disk: FakeDisk) -> Int {
  members = with Fs, Disk, FileInfo, FileControl = take disk { tree(10) }
  members.sum(member => member.stat.own_ticks + member.stat.reaped_ticks)
}

test "a child isn't counted again while its parent is collecting it" {
  var disk = FakeDisk.new()
  show(edit disk, 10, "R", own: 1, reaped: 90, children: "20 ")
  show(edit disk, 20, "X", own: 90, reaped: 0)
  expect ticks_in_tree(disk) == 91
}

// A child's stages, in order, with the state that Linux shows for each.
table Stage  | state: Str | is_listed: Bool | is_in_parents_time: Bool {
  running    | "R"        | true            | false
  ended      | "Z"        | true            | false
  claimed    | "X"        | true            | false
  handed_up  | "X"        | true            | true
  taken_away | ""         | false           | true
}

data Child { stage: Stage, own: u8, reaped: u8 }

test "whatever stage each child is at, no work is counted twice" (children: List<Child>) {
  var disk = FakeDisk.new(), listed = "", reaped = 0, worked = 0, on_its_way = 0
  for index, child in children {
    (pid, ticks) = (20 + index, Int(child.own) + child.reaped)
    worked += ticks
    if child.stage == :claimed { on_its_way += ticks }
    if child.stage.is_in_parents_time { reaped += ticks }
    if child.stage.is_listed {
      show(edit disk, pid, child.stage.state, child.own, child.reaped)
      listed.add("{pid} ")
    }
  }

  show(edit disk, 10, "R", 0, reaped, listed)
  expect worked - on_its_way <= ticks_in_tree(disk) <= worked
}

fn holding(kibibytes: Str) -> List<u8> {
  concat([
    status("S (sleeping)"),
    "VmSize:\t 2000000 kB\nVmHWM:\t  900000 kB\nVmRSS:\t     {kibibytes} kB\n",
  ])
}

// Process 10 has two threads, 20's main thread has ended, and 30 has ended altogether.
test "RAM is what's resident, once for each process"
    with Fs, Disk, FileInfo, FileControl =
      proc_with([(10, 10, "20 30 "), (10, 11, ""), (20, 20, ""), (20, 21, ""), (30, 30, "")]) {
  Fs.files["/proc/10/task/10/status"] = holding("300")
  Fs.files["/proc/10/task/11/status"] = holding("300")
  Fs.files["/proc/20/task/21/status"] = holding("700")
  members = tree(10)
  expect not hold_more_than(members, 1_024_000)
  expect hold_more_than(members, 1_023_999)

  Fs.files["/proc/20/task/21/status"] = holding(each("lots", "-1", "9222036854775808"))
  expect hold_more_than(members, 1_024_000) fails Garbled { .. }
}
