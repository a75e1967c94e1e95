// The loop that takes readings.
import io
import sockets
import ./proc { Instance, Observation, Pid, has_several_threads, identify, observe }
import ./series { Event }
import ./target { Lookup, Target }

// A reading is skipped once this many tries in a row have been spoiled.
const most_tries = 20

pub data Schedule { every: Duration, length: Duration }

// Why a watch can't begin. Later on, either of these is waited out as part of a restart.
pub type NoTarget = not_running | several(List<Pid>)

pub fn find_first(target: Target) -> Instance {
  match target.find(none) {
    :found(instance) => {
      // With threads that come and go quickly, none may have been found that has memory.
      if instance.stack is not none or has_several_threads(instance.pid) { return instance }
    }
    :several(pids) => fail NoTarget.several(pids)
    :absent | :ended => {}
  }

  fail NoTarget.not_running
}

// Passes each event to `keep`, until the time is up, the process has ended for good, or SIGINT or
// SIGTERM arrives. SIGHUP is left alone, so that nohup works.
pub fn follow(target: Target, first: Instance, schedule: Schedule, keep: fn(Event) fails io.Error) {
  sockets.receive_signals([:int, :term], signals => {
    began = Clock.monotonic()
    var instance = first, previous = Lookup.absent
    var last_seen: Observation? = none
    loop {
      turn_began = Clock.monotonic()
      lookup = target.find(instance)
      is_unreadable = lookup is :found(current) and current.stack is none
      if lookup != previous and not is_unreadable {
        io.print_error("sawtooth: {news(lookup)}")
        previous = lookup
      }

      if lookup is not :found(_) and has_exited(instance) and last_seen.take() is some(last) {
        keep(:ended(last.reading.process))
      }

      if lookup is :ended { return }
      if lookup is :found(current) {
        instance = current
        if take_reading(current) is some(seen) {
          if last_seen is some(last) and seen.follows_hidden_exec(last) {
            keep(:ended(last.reading.process))
          }

          keep(:reading(seen.reading))
          last_seen = seen
        }
      }

      // A late turn isn't made up for, since a burst of readings would tell nothing new.
      next_turn = turn_began + schedule.every
      if next_turn - began > schedule.length { return }
      if signals.next(max(next_turn - Clock.monotonic(), 1ms)) is not none { return }
    }
  })
}

// An exec spoils a reading that it falls in, and a process that's starting may make several.
fn take_reading(instance: Instance) -> Observation? {
  var current = instance
  for _ in 0..most_tries {
    if observe(current) is some(seen) { return seen }
    current = try identify(instance.pid)
    if current.stack is none or not current.is_same_process(instance) { return none }
  }

  none
}

fn has_exited(instance: Instance) -> Bool {
  not (identify(instance.pid) is some(current) and current.is_same_process(instance))
}

fn news(lookup: Lookup) -> Text {
  match lookup {
    :found(instance) => "watching process {instance.pid}"
    :absent => "the service isn't running; waiting for it to restart"
    :several(pids) => "processes {pids} all have that name; waiting until there's just one"
    :ended => "the process has ended"
  }
}
