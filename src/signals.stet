// The signals that stop the distributor. sockets.until_signal won't do for these, since it gives
// the strongest one and not the first, and lets a later SIGINT cut the readers' time short.
import error
import sockets { SignalQueue }
import tasks
import unix { SignalKind }

pub fn with_stop_signals<R: Owned, E>(work: fn(SignalQueue) -> R fails E) -> R {
  sockets.receive_signals(not_ignored([:int, :term, :hup]), work)
}

// A queue would catch even a signal that was ignored at startup, as SIGINT is after a script's `&`.
fn not_ignored(signals: [SignalKind]) -> List<SignalKind> {
  :held(level, caught) =
    Signals.catch(signals, mutes: false, ms: 1000) else fail error.other("can't catch signals")
  if Signals.release(level, failed: false) is some(early) {
    Signals.exit_with_signal(early)
    tasks.quit(early.exit_code())
  }

  caught
}
