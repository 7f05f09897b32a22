// Plays programs out in a simulated /proc, a millisecond at a time, and compares what the grader
// measures with what they really did.
import exec { FakeExec, FakeStreams, Script, Scripts }
import sim
import tasks
import unix { FakeProcess, Process, ProcessControl }
import ./budget { Budget }
import ./redirects { Redirects }
import ./run { Ending, Run, Times }
import ./samples { bare_proc }
import ./runner { Program, Runner }

with Exec, Scripts = FakeExec.new(),
  Net = FakeStreams.new(),
  Process, ProcessControl = FakeProcess.new(),
  Fs, Disk, FileInfo, FileControl = bare_proc()

type Activity = works | naps | queues
type Brief = Int where 1 <= it <= 15

// Something that a worker does for a while, or starts a child to do.
data Spell { activity: Activity, ms: Brief, is_childs: Bool }

// A process that goes through its spells on one CPU, and then sleeps until the program ends.
data Worker { spells: List<Spell>, cpu: Int = 0, drops_children: Bool = false, kib: Int = 0 }

data Task {
  pid: Int,
  parent: Int,
  cpu: Int,
  ignores_children: Bool = false,
  activity: Activity = :naps,
  running_us: Int = 0,
  queued_us: Int = 0,
  reaped_us: Int = 0,
  reaped_faults: Int = 0,
  kib: Int = 0,
}

const keeper_pid = 7
const program_pid = 4_000_000  // This is what FakeExec gives its first child.
const first_worker_pid = 2000

fn show(task: Task, children: [Int]) {
  state = if task.activity == :naps { "S" } else { "R" }
  var fields = List.filled(53, 0)
  fields[4] = task.parent
  fields[11] = task.reaped_faults
  fields[14] = task.running_us / 10_000
  fields[16] = task.reaped_us / 10_000
  fields[33] = if task.ignores_children { 0x1_0000 } else { 0 }
  fields[39] = task.cpu
  numbers = fields[4..].map(field => "{field}").join(" ")
  thread = "/proc/{task.pid}/task/{task.pid}"
  put("/proc/{task.pid}/stat", "{task.pid} (sort) {state} {numbers}\n")
  put("{thread}/status", "State:\t{state}\nVmRSS:\t{task.kib} kB\n")
  put("{thread}/schedstat", "{1000 * task.running_us} {1000 * task.queued_us} 1\n")
  put("{thread}/children", children.map(child => "{child} ").join(""))
}

fn put(file: Str, contents: Str) { Fs.files[file] = copy contents.bytes }

fn Task.spend_a_millisecond(edit self) {
  if @activity == :works { @running_us += 1000 }
  if @activity == :queues { @queued_us += 1000 }
}

// How far a worker has got.
data Lane { worker: Worker, task: Task, child: Task? = none, next: Int = 0, ms_left: Int = 0 }

fn Lane.start_next_spell(edit self, edit started: Int) {
  if @child.take() is some(child) {
    _ = Fs.files.swap_remove("/proc/{child.pid}/stat")
    @task.running_us += 1
    if not @worker.drops_children {
      @task.reaped_us += child.running_us
      @task.reaped_faults += 80
    }
  }

  @task.activity = :naps
  spell = @worker.spells.get(@next) else return
  @next += 1
  @ms_left = spell.ms
  if spell.is_childs {
    started += 1
    @task.running_us += 1
    @child = Task { pid: started, parent: @task.pid, cpu: @task.cpu, activity: spell.activity }
  } else {
    @task.activity = spell.activity
  }
}

fn Lane.show(self) {
  if @child is some(child) {
    show(@task, [child.pid])
    show(child, [])
  } else {
    show(@task, [])
  }
}

fn Lane.activity(self) -> Activity { @child?.activity else @task.activity }

fn show_machine(started: Int, idle_ms: [Int]) {
  var stat = ""
  for cpu, ms in idle_ms { stat.add("cpu{cpu} 0 0 0 {ms / 10} 0 0 0 0 0 0\n") }
  put("/proc/stat", "{stat}processes {started}\n")
}

fn play(workers: [Worker]) {
  var lanes = List<Lane>(), started = 3000, idle_ms = [5000, 6003, 7006, 8009]
  for index, worker in workers {
    task = Task {
      pid: first_worker_pid + index,
      parent: program_pid,
      cpu: worker.cpu,
      ignores_children: worker.drops_children,
      kib: worker.kib,
    }

    lanes.push(Lane { worker, task })
  }

  // The grader runs the program on CPU 0, and its keeper may be anywhere.
  show(Task { pid: keeper_pid, parent: 4242, cpu: 3, kib: 2000 }, [program_pid])
  show(Task { pid: program_pid, parent: keeper_pid, cpu: 0 }, lanes.map(lane => lane.task.pid))
  loop {
    for edit lane in lanes {
      if lane.ms_left == 0 { lane.start_next_spell(edit started) }
      lane.show()
    }

    show_machine(started, idle_ms)
    if tasks.sleep(1ms) is not :woke { return }
    for cpu, edit ms in idle_ms {
      if lanes.all(lane => lane.task.cpu != cpu or lane.activity() == :naps) { ms += 1 }
    }

    for edit lane in lanes {
      lane.ms_left = max(lane.ms_left - 1, 0)
      lane.task.spend_a_millisecond()
      if edit lane.child is some(child) { child.spend_a_millisecond() }
    }
  }
}

fn Worker.ms_spent(self, activity: Activity) -> Int {
  @spells.sum(spell => if spell.activity == activity { spell.ms } else { 0 })
}

// The work that's in the kernel's total when the program ends.
fn Worker.ms_kept(self) -> Int {
  @spells.sum(spell => {
    is_dropped = spell.is_childs and @drops_children
    if spell.activity == :works and not is_dropped { spell.ms } else { 0 }
  })
}

// The program sleeps for this long at its end, so that it's looked at at least once.
const last_nap_ms = 12

const allowed_kib = 200

fn watch(workers: List<Worker>) -> Run {
  sim.set_max_delay(0ms)
  longest = workers.map(worker => worker.spells.sum(spell => spell.ms)).max() else 0
  Exec.register("sort", Script {
    steps: [:sleep(1ms * (longest + last_nap_ms))],
    resource_usage: (1000 * workers.sum(worker => worker.ms_kept()), 0, none),
  })

  program = Program { words: ["sort"], redirects: Redirects {} }
  budget = Budget {
    processor_ms: 60_000,
    busy_processor_ms: 60_000,
    machine_ms: 60_000,
    asleep_ms: 60_000,
    output_bytes: 1000,
    ram_bytes: 1024 * allowed_kib,
  }

  (outcome, _) = with Runner = take program {
    tasks.race(() => Runner.run(0, budget), () => play(workers))
  }

  :ran(run) = outcome else panic("the program can be watched")
  run
}

fn measure(workers: List<Worker>) -> Times { watch(workers).times }

type Pattern = List<Spell> where 1 <= it.size <= 3
type Patterns = List<Pattern> where 1 <= it.size <= 3

// Repeats a pattern until it has lasted for several looks.
fn keep_up(pattern: Pattern, ms: Int = 80) -> List<Spell> {
  var spells = List<Spell>()
  while spells.sum(spell => spell.ms) < ms { spells.extend(pattern) }
  spells
}

test "on any number of CPUs, a program's work is within its times" (patterns: Patterns) {
  set_time_limit(120s)
  (first_cpu, drops_children) = (each(0, 1), each(true, false))
  var workers = List<Worker>()
  for index, pattern in patterns {
    workers.push(Worker { spells: keep_up(pattern), cpu: first_cpu + index, drops_children })
  }

  times = measure(workers)
  worked_ms = workers.sum(worker => worker.ms_spent(:works))
  expect times.processor_ms <= worked_ms <= times.most_processor_ms()
}

test "a program that never waits is still doubted for the children that it drops on another CPU" {
  times = measure([
    Worker { spells: keep_up([Spell { activity: :works, ms: 1, is_childs: false }]) },
    Worker {
      spells: keep_up([Spell { activity: :works, ms: 1, is_childs: true }]),
      cpu: 1,
      drops_children: true,
    },
  ])
  expect times.most_processor_ms() >= 160
}

// This is `while :; do sleep 0.008; done`.
test "a program that naps in one brief child after another is asleep, if its CPU is idle" {
  starts = Spell { activity: :works, ms: 1, is_childs: false }
  naps = Spell { activity: :naps, ms: 8, is_childs: true }
  times = measure([Worker { spells: keep_up([starts, naps], 900) }])
  expect 600 <= times.asleep_ms <= 800
}

test "however a program divides its sleep, all but the ends of it are counted" (pattern: Pattern) {
  set_time_limit(120s)
  naps = keep_up(pattern, 200).map(spell => Spell { ..spell, activity: :naps })
  worker = Worker { spells: naps }
  expect measure([worker]).asleep_ms >= worker.ms_spent(:naps) - 30
}

// A program that has moved leaves its own CPU idle, whatever it's doing.
test "nothing but sleep is counted as sleep" (pattern: Pattern) {
  set_time_limit(120s)
  worker = Worker { spells: keep_up(pattern, 200), cpu: each(0, 1) }
  expect measure([worker]).asleep_ms <= worker.ms_spent(:naps) + last_nap_ms
}

test "a program is stopped for its RAM just when its own processes hold too much" {
  naps = keep_up([Spell { activity: :naps, ms: 10, is_childs: false }], 30)
  held = [each(0, 100, 200, 201), each(0, 100, 101)]
  run = watch(held.map(kib => Worker { spells: naps, kib }))
  expect run.ending == if held.sum() > allowed_kib { Ending.exceeded(:ram) } else { :exited(0) }
}
