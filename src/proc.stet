// Reads a process's identity and private memory from /proc.
import io
import unix { Process }
import ./series { Kib, Millis, Reading }

pub type Pid = Int where 1 <= it <= 1 << 22  // This is Linux's own limit.

// A file in /proc isn't laid out as proc(5) says.
pub data Unexpected { file: Text }

pub data Instance {
  pid: Pid,
  started: Int,  // in clock ticks since boot. It tells apart two processes with the same pid.
  stack: u64,    // It moves when a process restarts by exec. It's 0 for another user's process.
}

pub fn Instance.is_same_process(self, other: Instance) -> Bool {
  @pid == other.pid and @started == other.started
}

data Stat { is_alive: Bool, started: Int, stack: u64 }

// The name is in parentheses, and may have any bytes in it, so the fields are counted from its end.
fn parse_stat(text: [u8]) -> Stat? {
  (_, after_name) = text.cut_last(')')
  fields = (try after_name).words().list()
  state = try fields.get(0)
  Stat {
    is_alive: state != "Z".bytes and state != "X".bytes,
    started: try (try fields.get(19)).to_int(),
    stack: try (try fields.get(25)).to_u64(),
  }
}

// Finds a line such as "VmSwap:    12 kB".
fn field_kib(text: [u8], label: Str) -> Kib? {
  line = try text.split('\n').first_where(line => line.starts_with(label))
  digits = try line[label.size..].strip_suffix("kB")
  Kib.of(try digits.trim().to_int())
}

// Returns none if the process has gone. If that happens during the read, it fails in other ways.
fn read_process_file(pid: Pid, name: Str) -> List<u8>? {
  io.read("/proc/{pid}/{name}") catch e {
    if e.reason is :missing or not io.exists("/proc/{pid}") { return none }
    fail e
  }
}

// Returns none if no such process is running.
pub fn identify(pid: Pid) -> Instance? {
  stat = parse_stat(try read_process_file(pid, "stat")) else fail Unexpected { file: "{pid}/stat" }
  if stat.is_alive { Instance { pid, started: stat.started, stack: stat.stack } } else { none }
}

pub fn name_of(pid: Pid) -> List<u8>? {
  line = try read_process_file(pid, "comm")
  copy (line.strip_suffix("\n") else fail Unexpected { file: "{pid}/comm" })
}

// The most that the running program has ever had mapped, and resident.
type Peaks { size_kib: Kib, resident_kib: Kib }

pub type Observation { pub readonly reading: Reading, peaks: Peaks }

// Whether the process has restarted by exec since `earlier`, though its stack didn't show that.
// Either peak can slip back a little by itself, so it takes both.
pub fn Observation.follows_hidden_exec(self, earlier: Observation) -> Bool {
  @reading.process == earlier.reading.process
    and @peaks.size_kib < earlier.peaks.size_kib
    and @peaks.resident_kib < earlier.peaks.resident_kib
}

data Memory { resident_kib: Kib, swapped_kib: Kib, peaks: Peaks }

// Private memory here is anonymous memory. The kernel's own Private_Clean and Private_Dirty fall
// when a process forks or a mapped file is evicted, and either would look like a cleanup.
//
// Both main figures come from one read of status, so a page that's on its way to swap isn't lost
// between two reads. Returns none for a kernel thread, or if the process is exiting.
fn read_memory(pid: Pid) -> Memory? {
  status = try read_process_file(pid, "status")
  if field_kib(status, "VmSize:") is none { return none }
  (some(anonymous), some(swapped_kib), some(size_kib), some(resident_kib)) = (
    field_kib(status, "RssAnon:"),
    field_kib(status, "VmSwap:"),
    field_kib(status, "VmPeak:"),
    field_kib(status, "VmHWM:"),
  ) else fail Unexpected { file: "{pid}/status" }
  peaks = Peaks { size_kib, resident_kib }

  // Only the owner may read this file, and old kernels lack it or some of its lines.
  rollup = read_process_file(pid, "smaps_rollup") catch io.Error { reason: :denied, .. } { none }
  huge = field_kib(rollup else [], "Private_Hugetlb:") else 0

  // Pages that were given back by MADV_FREE stay resident until the kernel wants them. If there are
  // more of those than there were pages, memory changed between the reads, and there's no reading.
  given_back = field_kib(rollup else [], "LazyFree:") else 0
  Memory { resident_kib: try Kib.of(anonymous + huge - given_back), swapped_kib, peaks }
}

// Returns none unless the same program was running from before the reading until after it.
pub fn observe(instance: Instance) -> Observation? {
  memory = read_memory(instance.pid) catch e {
    if identify(instance.pid) != instance { return none }
    fail e
  }

  Memory { resident_kib, swapped_kib, peaks } = try memory
  if identify(instance.pid) != instance { return none }

  boot = io.read_text("/proc/sys/kernel/random/boot_id")
  uptime_ms = Millis.of(Process.read_clock(:since_boot) / 1_000_000)
    else panic("no machine has been up for 8,000 years")
  reading = Reading {
    process: "{instance.pid}:{instance.started}:{instance.stack}:{boot.trim().first_bytes(8)}",
    uptime_ms,
    resident_kib,
    swapped_kib,
    time: Moment.from_ms(Clock.now().ms()),
  }

  Observation { reading, peaks }
}
