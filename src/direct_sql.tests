// What the tests of the database's rules and of upgrades share: writing to it without the server.
import sql
import time
import server/db
import server/test_db
import ./clearance { Standing }

pub fn breaks_rule(rule: Str, statement: sql.Statement) -> Bool {
  with db.Pool = db.new_pool(), db.Db = test_db.of_scene() {
    db.transaction(tx => tx.execute(statement)) catch e { return "{e.detail()}".contains(rule) }
  }

  false
}

pub const standing_rule: Str = "standing_follows_history"

// Tries each standing on the flue, and returns those that the database takes.
pub fn storable_standings(flue: Int) -> List<Standing> {
  Standing.all.filter(standing => {
    not breaks_rule(standing_rule, "update flue set standing = {standing} where id = {flue}")
  })
}

// Its day is in UTC. Unlike the route, it updates no flue or appliance.
pub fn insert_inspection(flue: Int, sweep_id: Int, finding: Str, at: Str) -> sql.Statement {
  moment = time.parse(at) else panic("it's a time")
  """
    insert into inspection (flue_id, sweep_id, finding, notes, inspected_at, day)
    values ({flue}, {sweep_id}, {finding}, '', {moment}, ({moment} at time zone 'UTC')::date)
    """
}
