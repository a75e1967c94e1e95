// Processes for a simulated machine, in the form of the files that Linux would show for them.
import server/scenarios { remove_file, write_file }

pub data FakeThread { id: Int, state: Text = "S" }

pub data FakeProcess {
  pid: Int = 42,
  name: Text = "paywall",
  state: Text = "S",               // the main thread's
  threads: List<FakeThread> = [],  // the others
  started: Int = 5538,
  stack: Int = 140_722_364_764_992,
  resident_mib: Int = 100,
  swapped_mib: Int = 0,
  lazy_free_mib: Int = 0,
  peak_size_mib: Int = 20_000,
  peak_resident_mib: Int = 10_000,
}

// Linux shows no memory for a thread that's dead, or that's in this state, on its way out.
pub const exiting = "R"

fn has_memory(state: Str) -> Bool { state != exiting and state != "Z" and state != "X" }

pub fn FakeProcess.stat(self) -> Text {
  (size, stack) = if has_memory(@state) { (3_133_440, @stack) } else { (0, 0) }
  "{@pid} ({@name}) {@state} 1958 1958 1426 0 -1 4194304 104 0 0 0 0 0 0 0 20 0 "
    + "{1 + @threads.size} 0 {@started} {size} 379 18446744073709551615 94846954496000 "
    + "94846954515881 {stack} 0 0 0 0 0 0 0 0 0 17\n"
}

pub fn FakeProcess.status(self) -> Text {
  if not has_memory(@state) { return "Name:\t{@name}\n" }
  "Name:\t{@name}\nVmSize:\t 9999999 kB\nVmRSS:\t 8888888 kB\n"
    + "VmPeak:\t {@peak_size_mib * 1024} kB\nVmHWM:\t {@peak_resident_mib * 1024} kB\n"
    + "RssAnon:\t  {@resident_mib * 1024} kB\nRssFile:\t    1580 kB\nRssShmem:\t     64 kB\n"
    + "VmSwap:\t  {@swapped_mib * 1024} kB\n"
}

pub fn FakeProcess.rollup(self) -> Text {
  "Rss:   8888888 kB\nLazyFree:   {@lazy_free_mib * 1024} kB\nPrivate_Hugetlb:    0 kB\n"
}

// Each file's path and text. Every thread shows the memory of the whole process.
pub fn FakeProcess.files(self) -> List<(Text, Text)> {
  var all = @files_in("/proc/{@pid}") + @files_in("/proc/{@pid}/task/{@pid}")
  for FakeThread { id, state } in @threads {
    thread = FakeProcess { ..self, pid: id, name: "worker", state, started: @started + id }
    all += thread.files_in("/proc/{@pid}/task/{id}")
  }

  all
}

fn FakeProcess.files_in(self, folder: Str) -> List<(Text, Text)> {
  [
    ("{folder}/comm", "{@name}\n"),
    ("{folder}/stat", @stat()),
    ("{folder}/status", @status()),
    ("{folder}/smaps_rollup", @rollup()),
  ]
}

// Starts the process, or changes it.
pub fn FakeProcess.show(self) {
  write_file("/proc/sys/kernel/random/boot_id", "42962227-90dd-4665-8b26-9d9e3006f602\n")
  for (path, text) in @files() { write_file(path, text) }
}

pub fn FakeProcess.exit(self) {
  for (path, _) in @files() { remove_file(path) }
}
