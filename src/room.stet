// Whether room can be made for another app, and which one to evict for it.
import ./app { App, AppLimit, is_recorded_as }
import ./roster { Roster }

pub fn can_be_made(roster: Roster) -> Bool {
  claim result
    == (roster.has_room() or any name: Text { is_recorded_as(roster.state_of(name), :saved) })

  roster.has_room() or choose_victim(roster) is not none
}

pub fn is_worth_waiting_for(roster: Roster) -> Bool {
  claim result
    == (roster.has_room() or any name: Text {
      roster.state_of(name) is :saving(_) or is_recorded_as(roster.state_of(name), :saved)
    })

  can_be_made(roster) or roster.is_any_saving()
}

// The open apps that can't be evicted.
pub spec fn unsafe_count(apps: Map<Text, App>) -> Int {
  apps.values().count(each => each.state is not :closed and not is_recorded_as(each.state, :saved))
}

// Whether evicting every safe app would leave no more than this many open.
pub fn can_shrink_to(roster: Roster, limit: AppLimit) -> Bool {
  claim result == (unsafe_count(roster.apps) <= limit)

  roster.apps.count((_, each) => each.state is not :closed and not each.state.is_safe()) <= limit
}

// Apps without work go first, then the one that left the screen longest ago, then by name.
pub spec fn goes_before(name: Text, app: App, other_name: Text, other: App) -> Bool {
  if (app.work is none) != (other.work is none) {
    app.work is none
  } else if app.left_at != other.left_at {
    app.left_at < other.left_at
  } else {
    name < other_name
  }
}

// Returns none if no app is safe.
pub fn choose_victim(roster: Roster) -> Text? {
  claim match result {
    some(victim) => is_recorded_as(roster.state_of(victim), :saved)
    none => every name: Text { not is_recorded_as(roster.state_of(name), :saved) }
  }

  claim if result is some(victim) and roster.apps.get(victim) is some(chosen) {
    every name, each in roster.apps {
      not (is_recorded_as(each.state, :saved) and goes_before(name, each, victim, chosen))
    }
  }

  ranks = roster.apps.filter_map((name, each) => {
    if each.state.is_safe() { some((each.work is not none, each.left_at, name)) } else { none }
  })

  (_, _, name) = try ranks.min()
  name
}
