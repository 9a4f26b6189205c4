// What happens on the green without a player's say-so.
import tasks
import server/rules
import ./actions
import ./green { database }
import ./mischief
import ./villagers

const tick = 45s

// Readies the green before anyone can connect.
pub fn open(has_rumors: Bool) {
  database.change(rules.no_caller(), (green, _) => {
    actions.open_green(edit green)
    if has_rumors { mischief.make_if_due(edit green) }
  })
}

pub fn run(has_rumors: Bool) {
  loop {
    heard = database.state().news_end()
    if tasks.sleep(tick) is not :woke { return }

    remark = villagers.chatter[Random.below(villagers.chatter.size)]
    database.change(rules.no_caller(), (green, _) => {
      actions.relieve_dozers(edit green, Clock.monotonic())
      if has_rumors { mischief.make_if_due(edit green) }

      // The villagers only fill a silence.
      if green.visitors.size() > 0 and not green.has_news(heard) { green.announce(remark) }
    }) catch e {
      Log.line("can't save the villagers' doings: {e}")
    }
  }
}
