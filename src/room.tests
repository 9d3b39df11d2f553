import ./app { Work }
import ./samples { policy }

data Departure { name: Text, left_at: Duration, saved_at: Duration?, work: Work? = none }

fn victim_among(departures: [Departure]) -> Text? {
  var roster = Roster.new(policy)
  for Departure { name, left_at, saved_at, work } in departures {
    roster.apply(name, :show(:covered), :timer, 0s)
    roster.apply(name, :declared(work), :timer, 0s)
    roster.apply(name, :leave, :timer, left_at)
    if saved_at is some(now) { roster.apply(name, :acknowledged(1), :timer, now) }
    roster.apply(name, :tick, :timer, 1m)
  }

  choose_victim(roster)
}

test "only a safe app is chosen, by its work, then when it left, and then its name" {
  other = Departure { name: "b", left_at: 2s, saved_at: 2s }
  (rival, victim) = each(
    (Departure { name: "a", left_at: 1s, saved_at: none }, "b"),
    (Departure { name: "a", left_at: 1s, saved_at: 1s, work: :download }, "b"),
    (Departure { name: "c", left_at: 1s, saved_at: 2.5s }, "c"),
    (Departure { name: "a", left_at: 3s, saved_at: 3s }, "b"),
    (Departure { name: "c", left_at: 2s, saved_at: 2s }, "b"),
    (Departure { name: "C", left_at: 2s, saved_at: 3s }, "C"),
  )

  expect victim_among([rival, other]) == victim and victim_among([other, rival]) == victim
}

expect victim_among([]) is none
expect victim_among([Departure { name: "a", left_at: 1s, saved_at: none, work: :music }]) is none
expect victim_among([Departure { name: "a", left_at: 1s, saved_at: 1s, work: :music }]) == "a"
