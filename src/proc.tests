import system { FakeDisk }
import ./test_helpers/fake_proc { FakeProcess, FakeThread }

with Fs, Disk, FileInfo, FileControl = FakeDisk.new()

fn install(process: FakeProcess) -> Instance {
  Fs.files["/proc/sys/kernel/random/boot_id"] = copy "42962227-90dd\n".bytes
  for (path, text) in process.files() { Fs.files[path] = copy text.bytes }
  Instance { pid: 42, started: process.started, stack: u64(process.stack) }
}

test "a name can't be mistaken for the fields after it" {
  instance = install(FakeProcess { name: each("a) Z 1 (b", "", ") ", "two\nlines") })
  expect identify(42) == instance
}

test "a zombie isn't running, and nor is a pid with no files" {
  _ = install(FakeProcess { state: "Z" })
  expect identify(42) is none
  expect identify(43) is none
}

test "a reading has anonymous and swapped memory, less what was given back lazily" {
  instance = install(FakeProcess { resident_mib: 100, swapped_mib: 30, lazy_free_mib: 10 })
  Process.read_clock.answer_next(5_000_000_000)
  reading = observe(instance)?.reading else panic("it's running")
  expect (reading.resident_kib, reading.swapped_kib) == (90 * 1024, 30 * 1024)
  expect reading.uptime_ms == 5000
  expect reading.process == "42:5538:140722364764992:42962227"
}

test "another user's process is read from its status alone" {
  instance = install(FakeProcess { stack: 0, swapped_mib: 30 })
  Process.read_clock.answer_next(5_000_000_000)
  Fs.denied = ["/proc/42/smaps_rollup"]
  expect observe(instance)?.reading.sample().held_kib == 130 * 1024
}

test "memory isn't credited to a process that was replaced during the reading" {
  instance = install(FakeProcess {})
  _ = install(each(FakeProcess { started: 9000 }, FakeProcess { stack: 1 }))
  expect observe(instance) is none
}

test "a reading isn't taken from a thread that exited partway through it" {
  process = FakeProcess { state: "Z", threads: [FakeThread { id: 50 }], lazy_free_mib: 10 }
  instance = install(process)
  for name in ["smaps_rollup", "stat"] { _ = Fs.files.swap_remove("/proc/42/task/50/{name}") }
  expect observe(instance) is none
}

test "a process with no memory left gives no reading, rather than one of zero" {
  instance = install(FakeProcess {})
  Fs.files["/proc/42/status"] = copy "Name:\tpaywall\nThreads:\t1\n".bytes
  expect observe(instance) is none
}

test "a status that doesn't say what's in swap is refused" {
  instance = install(FakeProcess {})
  Fs.files["/proc/42/status"] = FakeProcess {}.status().replace("VmSwap", "Other").into_bytes()
  expect observe(instance) fails Unexpected { .. }
}
