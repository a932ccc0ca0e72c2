// Waiting for a server that may be out of reach.
import calls { CallError }
import ../../src/trail

// Gives none if the call fails, or takes too long.
pub fn reply_within<T: Owned>(patience: Duration, call: later fn() -> T fails CallError) -> T? {
  await race(
    () => some(await call() catch _ { return none }),
    () => {
      await sleep(patience)
      none
    },
  )
}

// Any small query that's open to anyone would do.
pub fn is_there() -> Bool {
  await reply_within(2s, () => await Server.trail.today()) is not none
}
