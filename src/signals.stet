// All the signal handling: warp --pad outlasts one Ctrl-C, while other signals still end it.
import io
import sockets
import tasks
import unix { SignalKind }
import ./failure { Failure }

// How long a hangup or a quit waits for work that's busy or blocked, before it ends the program.
const grace = 100ms

// Runs a warp of these frames. Ctrl-C goes to a whole pipeline, so if they may come from a capture
// whose end will be padded, the first is left for that capture.
pub fn around_warp(frames: Path?, pad: Bool, work: fn() fails Failure) fails Failure {
  if pad and not is_regular_file(frames) { outlast_ctrl_c(work) } else { work() }
}

// This goes by name, since a Reader takes a redirected file for a stream if it's partly read, or
// open for writing too. If the frames can't be examined, opening them will say what's wrong.
fn is_regular_file(frames: Path?) -> Bool {
  stat = io.stat(frames else "/dev/stdin") catch _ { return false }
  stat?.kind is some(:file)
}

// Runs the work. From now until the program ends, the first Ctrl-C does nothing, and the second
// ends the program, even in a write that's blocked.
fn outlast_ctrl_c(work: fn() fails Failure) fails Failure {
  // This is never released, so it covers what follows the work, such as a failure's message.
  _ = Signals.catch([:int], mutes: false, ms: forever.ms())

  // A failure goes through as a value, or Ctrl-C would take the place of its exit code.
  (failure, _) = sockets.until_signal([:int], forever, () => {
    tasks.uncanceled(forever, () => unless_stopped(work))
  })

  if failure is some(e) { fail e }
}

// Runs the work and returns its failure, unless a hangup, a quit or a closed pipe ends the program.
// Those have to be seen to here. While Ctrl-C is caught, the runtime would drop a hangup that
// follows one, print a trace at a quit, and carry on after a closed pipe.
fn unless_stopped(work: fn() fails Failure) -> Failure? {
  (failure, received) = sockets.until_signal([:hup, :quit], grace, () => {
    work() catch e { return some(e) }
    none
  })

  if received is some(signal) { end_by(signal) }
  if failure?.problem is some(:closed_output) { end_by(:pipe) }
  failure
}

fn end_by(signal: SignalKind) -> never {
  Signals.exit_with_signal(signal)
  tasks.quit(signal.exit_code())
}
