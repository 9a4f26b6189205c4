// What happens on the green without a player's say-so.
import tasks
import server/rules
import ./actions
import ./green { database }
import ./mischief

const tick = 45s

// Readies the green before anyone can connect.
pub fn open(has_rumors: Bool) {
  database.change(rules.no_caller(), (green, _) => {
    actions.open_green(edit green)
    if has_rumors { mischief.make_if_due(edit green) }
  })
}

pub fn run(has_rumors: Bool) {
  while tasks.sleep(tick) is :woke {
    database.change(rules.no_caller(), (green, _) => {
      if has_rumors { mischief.make_if_due(edit green) }
    }) catch e {
      Log.line("can't save the villagers' doings: {e}")
    }
  }
}
