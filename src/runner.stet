// Runs the student's program, and stops it if it goes over its budget.
import exec
import io
import net
import tasks
import ./bench { Trouble }
import ./budget { Budget }
import ./failed_start
import ./input_copy
import ./outputs { Outputs }
import ./processes
import ./redirects { Redirects }
import ./run { Ending, Excess, Overrun, Run }
import ./stopwatch { Look, Stopwatch }

const look_every = 10ms

// Children that are dropped are only charged for what's seen of them, so they're watched closely.
const look_closely_every = 1ms

// Killing a program takes a moment, unless it's caught in a disk or a network share that hangs.
const time_to_die = 30s

// This is shorter, since a grader that's been interrupted still has its report to write.
const time_to_die_if_abandoned = 5s

pub port Runner {
  run(cpu: Int, budget: Budget) within forever -> ran(Run) | failed(Trouble)
}

pub data Program {
  words: List<Text>,
  redirects: Redirects,
  // The files that its latest run wrote to, whatever it did to their names.
  outputs: Outputs = Outputs(),
}

pub Program is Runner {
  fn run(edit self, cpu: Int, budget: Budget) -> Runner.run {
    run = @measure(cpu, budget) catch failure {
      return :failed(match failure {
        Trouble(trouble) => trouble
        io.Error { reason: :canceled, .. } => bench.interrupted()
        io.Error(e) => Trouble { reason: "couldn't watch the program: {e}" }
        processes.Garbled(e) => Trouble { reason: "couldn't make sense of {e.file}" }
      })
    }

    :ran(run)
  }
}

fn output_stream(file: Path?) -> exec.Stdio {
  if file is some(path) { :file(path, :truncate) } else { :discard }
}

// The input's copy has no name, and exec only takes an open file in the form of a Conn. No socket
// or pipe is involved: the program gets the file itself, from its start, and can seek in it.
fn as_connection(input: io.File) -> net.Conn {
  match Exec.from_file(input.handle, 0) {
    :ok(connection) => connection
    :failed(cause) => fail failed_start.because("{cause}")
  }
}

// In a tree, a keeper process stands above the program. It adopts the program's orphans, so their
// time is counted too, and kills them all when the program or the grader ends.
fn Program.start(self, cpu: Int, input: io.File?) -> exec.Child {
  connection = input.map(file => as_connection(file))
  options = exec.Start {
    input: if connection is some(opened) { :conn(opened.id()) } else { :discard },
    output: output_stream(@redirects.output),
    error: output_stream(@redirects.errors),
    group: :tree(0s),
    cpus: [cpu],
    input_permit: exec.any_input(),
  }

  match exec.start(exec.any_command(@words), options) {
    :started(child) => child
    :not_runnable => fail failed_start.not_runnable()
    :failed(:canceled) => fail bench.interrupted()
    :failed(cause) => fail failed_start.because("{cause}")
  }
}

// Leaves the child's exit status, since its processor time can only be read until that's collected.
fn ends_within(child: exec.Child, time: Duration) -> Bool {
  has_ended = tasks.limit_waits(time, () => Exec.wait_without_reaping(child)) is :exited
  if not has_ended and tasks.is_canceled() { fail bench.interrupted() }
  has_ended
}

fn time_to_next_look(stopwatch: Stopwatch) -> Duration {
  if stopwatch.is_losing_time() { look_closely_every } else { look_every }
}

// Why a program has to be stopped.
type Stop = time(Overrun) | space(Excess)

// Returns none if the program ends by itself.
fn watch(
  child: exec.Child,
  cpu: Int,
  budget: Budget,
  outputs: Outputs,
  started: MonotonicTime,
  edit stopwatch: Stopwatch,
) -> Stop? {
  claim if succeeds and result == :time(:processor) {
    stopwatch.processor_ms() > budget.processor_ms
  }

  claim if succeeds {
    wrote_too_much = any io.File.size(_) returned length { length > budget.output_bytes }
    held_too_much = processes.hold_more_than(_, budget.ram_bytes) returned true
    (result == :space(:output)) == wrote_too_much and (result == :space(:ram)) == held_too_much
  }

  // There's no keeper to find if the program has already ended.
  keeper = processes.stat(Exec.pid(child))?.parent
  while not ends_within(child, time_to_next_look(stopwatch)) {
    if outputs.is_any_over(budget.output_bytes) { return :space(:output) }

    elapsed = Clock.monotonic() - started
    if keeper is some(root) {
      members = processes.tree(root)
      counters = processes.counters(cpu)
      look = Look { keeper, members, started: counters.started, idle: counters.idle }
      ended = Clock.monotonic() - started

      below_keeper = look.members.filter(member => not look.is_keeper(member))
      stopwatch.record(look, elapsed, ended)
      if processes.hold_more_than(below_keeper, budget.ram_bytes) { return :space(:ram) }
    }

    if budget.overrun(stopwatch.times(elapsed)) is some(overrun) { return :time(overrun) }
  }

  none
}

fn see_to_end(child: exec.Child, cpu: Int, budget: Budget, outputs: Outputs) -> Run {
  // It's only killed for going over its budget, and the time that's judged bears that out.
  claim before Exec.signal(_, _, _) { last watch returned some(_) }
  claim if succeeds and result.ending == :stopped(:processor) {
    result.times.processor_ms > budget.processor_ms
      and last Budget.overrun(budget, seen) returned some(:processor)
      and result.times.processor_ms >= seen.processor_ms
  }

  started = Clock.monotonic()
  var stopwatch = Stopwatch(cpu)
  stop = watch(child, cpu, budget, outputs, started, edit stopwatch)
  if stop is not none {
    // This can fail because the program has just ended, so it's the wait that decides.
    _ = Exec.signal(child, :kill, group: false)
    if not ends_within(child, time_to_die) {
      fail Trouble { reason: "the program couldn't be stopped" }
    }
  }

  elapsed = Clock.monotonic() - started
  :ok(user_us, system_us, _) = Exec.resource_usage(child)
    else fail Trouble { reason: "the system didn't give the program's processor time" }
  stopwatch.used_at_least((user_us + system_us) / 1000)

  // A wait that collects the child warns on standard error if any leftovers had to be killed. So
  // it's left to be collected when it's dropped.
  Exec.defer_reaping(child, true)
  ending: Ending = match exec.wait_for_end(child) {
    :exited(_) | :killed(_) if stop is some(:space(excess)) => :exceeded(excess)
    :killed(_) if stop is some(:time(overrun)) => :stopped(overrun)
    :exited(code) => :exited(code)
    :killed(signal) => :killed(signal)
    :timed_out => fail bench.interrupted()
    :gone => panic("nothing else waits for the program")
  }

  Run { times: stopwatch.times(elapsed), ending }
}

fn Program.measure(edit self, cpu: Int, budget: Budget) -> Run {
  // A program can write to the file behind its input, so that's never one with a name, or our own.
  claim before exec.start(_, options) { options.input is :discard | :conn(_) }

  claim exec.start.calls.size <= 1
  claim before Exec.signal(_, _, _) { last watch returned some(_) or see_to_end failed _ }
  claim if succeeds and result.ending == :stopped(:processor) {
    result.times.processor_ms > budget.processor_ms
      and last Budget.overrun(budget, seen) returned some(:processor)
      and result.times.processor_ms >= seen.processor_ms
  }

  // However a run ends, its files are cut to the allowance, and to nothing shorter.
  claim after Program.start(_, _, _) returned _ { Outputs.cut_to(_, budget.output_bytes) called }
  claim before io.File.resize(_, length) { length == budget.output_bytes }

  // The ending names an allowance just when it was seen to be exceeded, and the output comes first.
  claim if succeeds {
    wrote_too_much = any io.File.size(_) returned length { length > budget.output_bytes }
    held_too_much = processes.hold_more_than(_, budget.ram_bytes) returned true
    (result.ending == :exceeded(:output)) == wrote_too_much
      and (result.ending == :exceeded(:ram)) == (held_too_much and not wrote_too_much)
  }

  processes.check_support()
  @outputs = Outputs.open(@redirects)

  // This stays open until the run is over, so that the program isn't charged for freeing it.
  input = @redirects.input.map(path => input_copy.make(path)) catch e {
    fail failed_start.because("couldn't copy its input: {e}")
  }

  child = @start(cpu, input)
  run = see_to_end(child, cpu, budget, @outputs) catch failure {
    // It has to be gone before its files are cut, or it would lengthen them again.
    _ = exec.stop(child, :kill, time_to_die_if_abandoned)
    _ = @outputs.cut_to(budget.output_bytes)
    fail failure
  }

  if @outputs.cut_to(budget.output_bytes) { Run { ..run, ending: :exceeded(:output) } } else { run }
}
