// Processes for a simulated machine, in the form of the files that Linux would show for them.
import server/scenarios { remove_file, write_file }

pub data FakeProcess {
  pid: Int = 42,
  name: Text = "paywall",
  state: Text = "S",
  started: Int = 5538,
  stack: Int = 140_722_364_764_992,
  resident_mib: Int = 100,
  swapped_mib: Int = 0,
  lazy_free_mib: Int = 0,
  peak_size_mib: Int = 20_000,
  peak_resident_mib: Int = 10_000,
}

pub fn FakeProcess.stat(self) -> Text {
  "{@pid} ({@name}) {@state} 1958 1958 1426 0 -1 4194304 104 0 0 0 0 0 0 0 20 0 1 0 {@started} "
    + "3133440 379 18446744073709551615 94846954496000 94846954515881 {@stack} 0 0 0 0 0 0 0 0 0 17\n"
}

pub fn FakeProcess.status(self) -> Text {
  "Name:\t{@name}\nVmSize:\t 9999999 kB\nVmRSS:\t 8888888 kB\n"
    + "VmPeak:\t {@peak_size_mib * 1024} kB\nVmHWM:\t {@peak_resident_mib * 1024} kB\n"
    + "RssAnon:\t  {@resident_mib * 1024} kB\nRssFile:\t    1580 kB\nRssShmem:\t     64 kB\n"
    + "VmSwap:\t  {@swapped_mib * 1024} kB\n"
}

pub fn FakeProcess.rollup(self) -> Text {
  "Rss:   8888888 kB\nLazyFree:   {@lazy_free_mib * 1024} kB\nPrivate_Hugetlb:    0 kB\n"
}

// Starts the process, or changes it.
pub fn FakeProcess.show(self) {
  write_file("/proc/sys/kernel/random/boot_id", "42962227-90dd-4665-8b26-9d9e3006f602\n")
  write_file("/proc/{@pid}/comm", "{@name}\n")
  write_file("/proc/{@pid}/stat", @stat())
  write_file("/proc/{@pid}/status", @status())
  write_file("/proc/{@pid}/smaps_rollup", @rollup())
}

pub fn FakeProcess.exit(self) {
  for name in ["comm", "stat", "status", "smaps_rollup"] { remove_file("/proc/{@pid}/{name}") }
}
