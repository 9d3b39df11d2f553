// Which app to evict when there's no room for another.
import ./app { App, is_recorded_as }
import ./roster { Roster }

// Apps without work go first, then the one that left the screen longest ago, then by name.
spec fn goes_before(name: Text, app: App, other_name: Text, other: App) -> Bool {
  if (app.work is none) != (other.work is none) {
    app.work is none
  } else if app.left_at != other.left_at {
    app.left_at < other.left_at
  } else {
    name < other_name
  }
}

// Returns none if no app is safe.
pub fn choose_victim(roster: Roster) -> Text? {
  claim match result {
    some(victim) => is_recorded_as(roster.state_of(victim), :saved)
    none => every name: Text { not is_recorded_as(roster.state_of(name), :saved) }
  }

  claim if result is some(victim) and roster.apps.get(victim) is some(chosen) {
    every name, each in roster.apps {
      not (is_recorded_as(each.state, :saved) and goes_before(name, each, victim, chosen))
    }
  }

  ranks = roster.apps.filter_map((name, each) => {
    if each.state.is_safe() { some((each.work is not none, each.left_at, name)) } else { none }
  })

  (_, _, name) = try ranks.min()
  name
}
