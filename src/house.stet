// The house takes the turns that no person is going to.
import server/jobs
import ./access
import ./state { database }

pub fn take_turns() {
  jobs.when_due(database, db => db.games.times(it => it.house_turn), access.take_house_turn)
}
