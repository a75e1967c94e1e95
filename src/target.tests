import system { FakeDisk }
import ./test_helpers/fake_proc { FakeProcess }

with Fs, Disk, FileInfo, FileControl = FakeDisk.new()

fn install(process: FakeProcess) -> Instance {
  Fs.files["/proc/{process.pid}/stat"] = process.stat().into_bytes()
  Fs.files["/proc/{process.pid}/comm"] = "{process.name}\n".into_bytes()
  Instance { pid: process.pid, started: process.started, stack: u64(process.stack) }
}

// Searches as if the tool's own pid were 7.
fn find_named(name: Str) -> Lookup {
  Process.pid.answer_next(7)
  Target.name(name).find(none)
}

test "a pid is followed through an exec, but not to another process that's given it" {
  first = install(FakeProcess {})
  expect Target.pid(42).find(none) == :found(first)
  after_exec = install(FakeProcess { stack: 1 })
  expect Target.pid(42).find(first) == :found(after_exec)
  _ = install(FakeProcess { started: 9000 })
  expect Target.pid(42).find(first) == :ended
}

test "a pid file leads to whichever process it names now" {
  (first, second) = (install(FakeProcess {}), install(FakeProcess { pid: 50 }))
  expect Target.pid_file("pid").find(none) == :absent
  Fs.files["pid"] = copy each("", "0\n", "99\n", "soon").bytes
  expect Target.pid_file("pid").find(first) == :absent
  Fs.files["pid"] = copy "50\n/var/lib/data\n".bytes
  expect Target.pid_file("pid").find(first) == :found(second)
}

test "a name has to fit one process, though that one is kept when it has children" {
  parent = install(FakeProcess {})
  _ = install(FakeProcess { pid: 43, name: "other" })
  expect find_named("paywall") == :found(parent)
  expect find_named("pay") == :absent
  _ = install(FakeProcess { pid: 44 })
  expect find_named("paywall") == :several([42, 44])
  expect Target.name("paywall").find(parent) == :found(parent)
}

test "a long name is matched as the kernel cuts it, and never to the tool itself" {
  service = install(FakeProcess { name: "subscription-se" })
  _ = install(FakeProcess { pid: 7, name: "subscription-se" })
  expect find_named("subscription-service") == :found(service)
}
