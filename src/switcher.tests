import ./app { Save }
import ./samples { policy }

fn after_moves(moves: [Move]) -> Switcher {
  var switcher = Switcher.new(policy)
  for move in moves { switcher.play(move, 0s) }
  switcher
}

fn Switcher.changed_apps(edit self) -> Text { @take_transitions().map(each => each.name).join(" ") }

test "the departing app loses the focus before the next one gets it" {
  var switcher = after_moves([:launch("game"), :launch("store"), :launch("game")])
  expect switcher.changed_apps() == "game game store store game"
  expect switcher.roster.state_of("store") == :saving(Save { ticket: 1, deadline: 2s })
}

test "an overlay covers the app in front, and gives the focus back when it's dismissed" {
  var switcher = after_moves([:launch("game"), :overlay("menu")])
  expect switcher.roster.state_of("game") == :shown(:covered) and switcher.focus() == "menu"

  switcher.play(:dismiss, 1s)
  expect switcher.roster.state_of("game") == :shown(:foreground)
  expect switcher.roster.state_of("menu") is :saving(_)
}

test "a second overlay replaces the first" {
  switcher = after_moves([:launch("game"), :overlay("menu"), :overlay("chat")])
  expect switcher.roster.state_of("menu") is :saving(_)
  expect switcher.screen == Screen { front: "game", overlay: "chat" }
}

test "launching the overlay brings it to the front" {
  switcher = after_moves([:launch("game"), :overlay("menu"), :launch("menu")])
  expect switcher.roster.state_of("menu") == :shown(:foreground)
  expect switcher.roster.state_of("game") is :saving(_)
}

test "going home sends both the app and its overlay away" {
  var switcher = after_moves([:launch("game"), :overlay("menu"), :home])
  expect switcher.focus() is none and switcher.next_due() == 2s

  switcher.acknowledge("menu", 1, 1s)
  switcher.tick(2s)
  expect switcher.roster.state_of("menu") is :frozen(Rest { outcome: :saved, .. })
  expect switcher.roster.state_of("game") is :frozen(Rest { outcome: :unsaved, .. })
  expect switcher.next_due() is none
}

test "an answer counts up to the last instant before the deadline" {
  (now, outcome) = each((2s - 1us, Outcome.saved), (2s, Outcome.unsaved))
  var switcher = after_moves([:launch("game"), :home])
  switcher.acknowledge("game", 1, now)
  switcher.tick(now)
  expect switcher.roster.state_of("game") == :frozen(Rest { outcome, since: now })
}

test "a move that's already been made changes nothing" {
  move = each(Move.launch("game"), :overlay("menu"), :home)
  expect after_moves([move, move]).changed_apps() == after_moves([move]).changed_apps()
}

expect after_moves([:launch("game"), :overlay("game")]) fails :already_in_front
expect after_moves([:launch("game"), :dismiss]) fails :no_overlay

test "when one of two apps on the screen exits, the other has the focus" {
  (gone, left) = each(("game", "menu"), ("menu", "game"))
  var switcher = after_moves([:launch("game"), :overlay("menu")])
  switcher.note_exit(gone, :code(1), 1s)
  expect switcher.roster.state_of(gone) is :closed and switcher.roster.state_of(left).has_focus()
}

// At 3.5s, a has a turn, b and c are frozen, d missed its save, e is saving and f is in front.
fn with_every_state() -> Switcher {
  var switcher = after_moves([:launch("d"), :launch("c"), :launch("a"), :launch("b")])
  switcher.declare("a", :music, 0s)
  switcher.acknowledge("a", 1, 0s)
  switcher.play(:launch("e"), 1s)
  for name in ["b", "c"] { switcher.acknowledge(name, 1, 1s) }
  switcher.tick(3s)
  switcher.play(:launch("f"), 3s)
  _ = switcher.take_transitions()
  switcher
}

test "a new limit evicts just enough safe apps, in order, and leaves the rest as they were" {
  (limit, evicted) = each((7, ""), (6, ""), (5, "c"), (4, "c b"), (3, "c b a"))
  var switcher = with_every_state()
  switcher.set_limit(limit, 3.5s)
  expect switcher.changed_apps() == evicted
  for name, was in with_every_state().roster.apps {
    expect evicted.contains(name) or switcher.roster.apps[name] == was
  }
}

test "a limit that the safe apps can't meet evicts none of them" {
  var switcher = with_every_state()
  expect switcher.set_limit(each(1, 2), 3.5s) fails :too_few_safe(_)
  expect switcher == with_every_state()
}
