// The two reference workloads, and how they're timed.
import unix { Process }
import ./calibration { Calibration, Micros }

// Exercise files hold times for these workloads. Raise this whenever their speed changes, so that
// the old files are refused instead of scaling limits wrongly.
pub const version = 1

const calculation_steps = 500_000
const jumps = 20_000

// The table takes 64 MiB, which is more than a classroom computer's caches hold.
const table_slots = 1 << 24
const slots_per_cache_line = 16

// The first rounds aren't counted. They let a processor that was idle get up to speed.
const warm_up_rounds = 5
const timed_rounds = 21

// Each round starts from the last one's result, so that the compiler can't skip any.
pub type Workloads { table: List<u32>, state: u64 = 1 }

pub fn Workloads.new() -> Workloads { Workloads { table: jump_table(table_slots) } }

// Each slot names the next. If `size` is a power of two, they form one cycle through every slot, in
// an order that a processor can't predict.
fn jump_table(size: Size) -> List<u32> {
  List.filled_by(size, slot => u32((slot * 1_664_525 + 1_013_904_223) % size))
}

// Shifts, multiplies, divides and takes square roots, all in registers.
fn calculate(seed: u64) -> u64 {
  var bits = seed | 1, product = seed, total: u64 = 0, root = 1.0
  for _ in 0..calculation_steps {
    bits ^= bits <<% 13
    bits ^= bits >> 7
    bits ^= bits <<% 17
    product = product *% 6_364_136_223_846_793_005 +% 1_442_695_040_888_963_407
    total = total +% u64(u32.wrap(bits) % (u32(product >> 48) + 1))
    root = (root + F64(bits & 1023)).sqrt()
  }

  total ^ root.bits()
}

// Jumps around the table, as a linked structure does, and then reads it in order, as a scan does.
fn use_memory(table: [u32], seed: u64) -> u64 {
  var slot = Int(seed % u64(table.size))
  for _ in 0..jumps { slot = table[slot] }

  var total = seed
  for at in slot % slots_per_cache_line..table.size by slots_per_cache_line {
    total = total +% u64(table[at])
  }

  total
}

// The median leaves out the few rounds that an interrupt or another program's turn made slow.
fn median_micros(nanos: [Int]) -> Micros? { Micros.of(nanos.sorted()[nanos.size / 2] / 1000) }

// This counts processor time, as the student's limit does. Returns none if the times make no sense.
pub fn Workloads.measure(edit self) -> Calibration? {
  var calculation = List<Int>(), memory = List<Int>()
  for _ in 0..warm_up_rounds + timed_rounds {
    start = Process.read_clock(:thread)
    @state = calculate(@state)
    middle = Process.read_clock(:thread)
    @state = use_memory(@table, @state)
    end = Process.read_clock(:thread)
    calculation.push(middle - start)
    memory.push(end - middle)
  }

  Calibration {
    calculation_us: try median_micros(calculation[warm_up_rounds..]),
    memory_us: try median_micros(memory[warm_up_rounds..]),
  }
}
