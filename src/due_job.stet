// The job that starts grants and exclusions, and closes grants, at their dates. That's saved like
// any other change, so it stays done even if the clock is set back.
import server/http
import server/jobs
import server/saved_state { Tx }
import ./state { State, database }

pub fn add_jobs(edit router: http.Router<Text>) {
  router.background(
    () => jobs.when_due(database, state => state.grants.times(it => it.due), advance)
  )
  router.background(
    () => jobs.when_due(database, state => state.exclusions.times(it => it.due), advance)
  )
}

// All that's due goes in one change, so that no list has only a part of it.
fn advance(edit state: State, edit tx: Tx, _due: (Text, Text)) {
  tx.allow_when_full()
  state.advance(tx.now)
}
