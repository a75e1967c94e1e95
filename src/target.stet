// Finds the process to watch, and finds it again after a restart.
import io
import unix { Process }
import ./proc { Instance, Pid, identify }

// The kernel keeps only this many bytes of a process's name.
const max_name_bytes = 15

pub type Target = pid(Pid) | pid_file(Path) | name(Text)

pub type Lookup =
  | found(Instance)
  | absent
  | several(List<Pid>)  // Picking one might watch a supervisor in place of its leaking worker.
  | ended               // It won't come back.

// `previous` is the process that was found last time.
pub fn Target.find(self, previous: Instance?) -> Lookup {
  match self {
    :pid(pid) => {
      instance = identify(pid) else return :ended
      is_reused = previous is some(earlier) and not earlier.is_same_process(instance)
      if is_reused { :ended } else { :found(instance) }
    }
    :pid_file(path) => {
      pid = read_pid_file(path) else return :absent
      :found(identify(pid) else return :absent)
    }
    :name(name) => {
      // A service's children share its name, so the search isn't repeated while it's running.
      if previous is some(earlier) and identify(earlier.pid) is some(instance) {
        if instance.is_same_process(earlier) { return :found(instance) }
      }

      match running_with_name(name) {
        [] => :absent
        [only] => :found(only)
        all => :several(all.map(instance => instance.pid))
      }
    }
  }
}

// During a restart the file may be missing or empty for a moment.
fn read_pid_file(path: Path) -> Pid? {
  contents = io.read(path) catch io.Error { reason: :missing | :changed, .. } { return none }
  (first_line, _) = contents.cut('\n')
  Pid.of(try first_line.trim().to_int())
}

fn running_with_name(name: Str) -> List<Instance> {
  own_pid = Process.pid()
  io.list_names("/proc").filter_map(entry => {
    pid = try Pid.of(try entry.to_int())
    if pid == own_pid { return none }

    // With hidepid, other users' processes are listed but can't be read.
    found = proc.name_of(pid) catch io.Error { reason: :denied, .. } { return none }
    if (try found) == name.bytes.first_items(max_name_bytes) { identify(pid) } else { none }
  })
}
