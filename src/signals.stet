// Outlasting one Ctrl-C, while other signals still stop the program.
import sockets
import tasks
import unix { SignalKind }

// How long a hangup or a quit waits for work that's busy or blocked, before it ends the program.
const grace = 100ms

// Runs the work. From now until the program ends, the first Ctrl-C does nothing, and the second
// ends the program, even in a write that's blocked.
pub fn outlast_ctrl_c<E: Copy>(work: fn() fails E) fails E {
  // This is never released, so it covers what follows the work, such as a failure's message.
  _ = Signals.catch([:int], mutes: false, ms: forever.ms())

  // A failure goes through as a value, or Ctrl-C would take the place of its exit code.
  (failure, _) = sockets.until_signal([:int], forever, () => {
    tasks.uncanceled(forever, () => unless_stopped(work))
  })

  if failure is some(e) { fail e }
}

// Runs the work and returns its failure, unless a hangup or a quit ends the program. If they aren't
// caught, the runtime drops a hangup that follows a Ctrl-C, and prints a trace at a quit.
fn unless_stopped<E: Copy>(work: fn() fails E) -> E? {
  (failure, received) = sockets.until_signal([:hup, :quit], grace, () => {
    work() catch e { return some(e) }
    none
  })

  if received is some(signal) { end_by(signal) }
  failure
}

pub fn end_by(signal: SignalKind) -> never {
  Signals.exit_with_signal(signal)
  tasks.quit(signal.exit_code())
}
