// Reads a process's identity and private memory from /proc.
import io
import unix { Process }
import ./series { Kib, Millis, Reading }

pub type Pid = Int where 1 <= it <= 1 << 22  // This is Linux's own limit.

// A file in /proc isn't laid out as proc(5) says.
pub data Unexpected { file: Text }

pub data Instance {
  pid: Pid,
  started: Int,  // in clock ticks since boot. It tells apart two processes with the same pid.

  // It moves when a process restarts by exec. It's 0 for another user's process, and none if no
  // thread was found that has memory.
  stack: u64?,
}

pub fn Instance.is_same_process(self, other: Instance) -> Bool {
  @pid == other.pid and @started == other.started
}

// One thread's state. It gives up its memory, and so its stack, a little before it dies.
data Stat { is_alive: Bool, thread_count: Int, started: Int, stack: u64? }

// The name is in parentheses, and may have any bytes in it, so the fields are counted from its end.
fn parse_stat(text: [u8]) -> Stat? {
  (_, after_name) = text.cut_last(')')
  fields = (try after_name).words().list()
  state = try fields.get(0)
  has_memory = (try (try fields.get(20)).to_u64()) > 0
  stack = try (try fields.get(25)).to_u64()
  Stat {
    is_alive: state != "Z".bytes and state != "X".bytes,
    thread_count: try (try fields.get(17)).to_int(),
    started: try (try fields.get(19)).to_int(),
    stack: if has_memory { stack } else { none },
  }
}

// Finds a line such as "VmSwap:    12 kB".
fn field_kib(text: [u8], label: Str) -> Kib? {
  line = try text.split('\n').first_where(line => line.starts_with(label))
  digits = try line[label.size..].strip_suffix("kB")
  Kib.of(try digits.trim().to_int())
}

// A process's own files are those of its main thread, which stays as a zombie if it exits first.
// Each live thread's files show the memory of the whole process.
data Thread { pid: Pid, id: Pid }

fn main_thread(pid: Pid) -> Thread { Thread { pid, id: pid } }

// The oldest tend to come first, and those are the likeliest to outlast a reading.
fn other_threads(pid: Pid) -> List<Thread> {
  names = io.list_names("/proc/{pid}/task") catch e {
    if e.reason is :missing or not io.exists("/proc/{pid}") { return [] }
    fail e
  }

  ids = names.filter_map(name => Pid.of(try name.to_int())).sorted()
  ids.filter(id => id != pid).map(id => Thread { pid, id })
}

fn Thread.folder(self) -> Path {
  if @id == @pid { "/proc/{@pid}" } else { "/proc/{@pid}/task/{@id}" }
}

fn Thread.unexpected(self, name: Str) -> Unexpected { Unexpected { file: "{@folder()}/{name}" } }

// Returns none if the thread has gone. If that happens during the read, it fails in other ways.
fn Thread.read(self, name: Str) -> List<u8>? {
  io.read("{@folder()}/{name}") catch e {
    if e.reason is :missing or not io.exists(@folder()) { return none }
    fail e
  }
}

fn Thread.stat(self) -> Stat? { parse_stat(try @read("stat")) else fail @unexpected("stat") }

fn Thread.is_zombie(self) -> Bool { @stat() is some(stat) and not stat.is_alive }

// Returns none if no such process is running. It is for as long as any of its threads is.
pub fn identify(pid: Pid) -> Instance? {
  main = try main_thread(pid).stat()
  stack = main.stack else stack_of_other_thread(pid)
  if stack is none and has_ended(pid) { return none }
  Instance { pid, started: main.started, stack }
}

fn stack_of_other_thread(pid: Pid) -> u64? {
  for thread in other_threads(pid) {
    if thread.stat()?.stack is some(stack) { return stack }
  }

  none
}

// A listing misses a thread that has only just been started, so this goes by the kernel's count.
// That includes zombies, and those are looked for on both sides of it, since they may be collected.
fn has_ended(pid: Pid) -> Bool {
  zombies = other_threads(pid).filter(thread => thread.is_zombie())
  main = main_thread(pid).stat() else return true
  not main.is_alive and main.thread_count == 1 + zombies.count(thread => thread.is_zombie())
}

pub fn has_several_threads(pid: Pid) -> Bool {
  main_thread(pid).stat() is some(main) and main.thread_count > 1
}

pub fn name_of(pid: Pid) -> List<u8>? {
  line = try main_thread(pid).read("comm")
  copy (line.strip_suffix("\n") else fail main_thread(pid).unexpected("comm"))
}

// The most that the running program has ever had mapped, and resident.
type Peaks { size_kib: Kib, resident_kib: Kib }

pub type Observation { pub readonly reading: Reading, peaks: Peaks }

// Whether the process has restarted by exec since `earlier`, though its stack didn't show that.
// Either peak can slip back a little by itself, so it takes both.
pub fn Observation.follows_hidden_exec(self, earlier: Observation) -> Bool {
  @reading.process == earlier.reading.process
    and @peaks.size_kib < earlier.peaks.size_kib
    and @peaks.resident_kib < earlier.peaks.resident_kib
}

data Memory { resident_kib: Kib, swapped_kib: Kib, peaks: Peaks }

// Private memory here is anonymous memory. The kernel's own Private_Clean and Private_Dirty fall
// when a process forks or a mapped file is evicted, and either would look like a cleanup.
//
// Both main figures come from one read of status, so a page that's on its way to swap isn't lost
// between two reads. Returns none for a kernel thread, or one that's exiting.
fn Thread.read_memory(self) -> Memory? {
  status = try @read("status")
  if field_kib(status, "VmSize:") is none { return none }
  (some(anonymous), some(swapped_kib), some(size_kib), some(resident_kib)) = (
    field_kib(status, "RssAnon:"),
    field_kib(status, "VmSwap:"),
    field_kib(status, "VmPeak:"),
    field_kib(status, "VmHWM:"),
  ) else fail @unexpected("status")
  peaks = Peaks { size_kib, resident_kib }

  // Only the owner may read this file, and old kernels lack it or some of its lines.
  rollup = @read("smaps_rollup") catch io.Error { reason: :denied, .. } { none }
  huge = field_kib(rollup else [], "Private_Hugetlb:") else 0

  // Pages that were given back by MADV_FREE stay resident until the kernel wants them. If there are
  // more of those than there were pages, memory changed between the reads, and there's no reading.
  given_back = field_kib(rollup else [], "LazyFree:") else 0
  Memory { resident_kib: try Kib.of(anonymous + huge - given_back), swapped_kib, peaks }
}

// Returns none unless the thread was running the same program until after the reading. One that
// exits partway through leaves some of the figures out.
fn Instance.memory_through(self, thread: Thread) -> Memory? {
  memory = thread.read_memory() catch e {
    if not @is_run_by(thread) { return none }
    fail e
  }

  if memory is not none and @is_run_by(thread) { memory } else { none }
}

fn Instance.is_run_by(self, thread: Thread) -> Bool {
  thread.stat()?.stack == @stack and main_thread(@pid).stat()?.started == @started
}

// Any one thread will do.
fn Instance.read_memory(self) -> Memory? {
  if @memory_through(main_thread(@pid)) is some(memory) { return memory }
  for thread in other_threads(@pid) {
    if @memory_through(thread) is some(memory) { return memory }
  }

  none
}

// Returns none unless the same program was running from before the reading until after it.
pub fn observe(instance: Instance) -> Observation? {
  stack = try instance.stack
  Memory { resident_kib, swapped_kib, peaks } = try instance.read_memory()
  boot = io.read_text("/proc/sys/kernel/random/boot_id")
  uptime_ms = Millis.of(Process.read_clock(:since_boot) / 1_000_000)
    else panic("no machine has been up for 8,000 years")
  reading = Reading {
    process: "{instance.pid}:{instance.started}:{stack}:{boot.trim().first_bytes(8)}",
    uptime_ms,
    resident_kib,
    swapped_kib,
    time: Moment.from_ms(Clock.now().ms()),
  }

  Observation { reading, peaks }
}
