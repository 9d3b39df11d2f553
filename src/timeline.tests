import ./samples { policy }
import ./switcher { Switcher }

fn new_switcher() -> Switcher { Switcher.new(policy) }

fn text_of(take switcher: Switcher, take timeline: Timeline = Timeline.new()) -> Text {
  for transition in switcher.take_transitions() { timeline.add(transition) }
  timeline.text()
}

test "it shows saves that were answered, missed and cut short, and the late answers" {
  var switcher = new_switcher()
  switcher.play(:launch("game"), 1s)
  switcher.play(:home, 2s)
  switcher.play(:launch("game"), 2.25s)
  switcher.acknowledge("game", 1, 2.5s)
  switcher.play(:overlay("menu"), 3s)
  switcher.play(:home, 4s)
  switcher.acknowledge("menu", 1, 4.125s)
  switcher.tick(6s)
  switcher.note_exit("game", :signal(9), 3600s)
  expect text_of(switcher) == """
        1.000  game        closed -> foreground                  launch game
        2.000  game        foreground -> saving                  home, so save 1 is due in 2s
        2.250  game        saving -> foreground                  launch game, which cut save 1 short
        2.500  game        foreground                            ignored a late answer to save 1
        3.000  game        foreground -> covered                 overlay menu
        3.000  menu        closed -> overlay                     overlay menu
        4.000  game        covered -> saving                     home, so save 2 is due in 2s
        4.000  menu        overlay -> saving                     home, so save 1 is due in 2s
        4.125  menu        saving -> frozen/saved                answered save 1 in time
        6.000  game        saving -> frozen/unsaved              missed the deadline for save 2
     3600.000  game        frozen/unsaved -> closed              game was killed by signal 9

    """
}

test "an app can't flood it with repeated or made-up answers" {
  var switcher = new_switcher()
  for move in [Move.launch("game"), :home, :launch("game")] { switcher.play(move, 0s) }
  for ticket in [1, 1, 0, 2, 1] { switcher.acknowledge("game", ticket, 1s) }
  expect text_of(switcher).count("late answer") == 1
}

test "when it's full, it drops the oldest lines and says so" {
  var switcher = new_switcher()
  for move in [Move.launch("a"), :launch("b"), :home] { switcher.play(move, 0s) }
  lines = copy text_of(switcher, Timeline.new(2)).lines().map(line => line.words().list().join(" "))
  expect lines == [
    "(2 earlier lines dropped)",
    "0.000 b closed -> foreground launch b",
    "0.000 b foreground -> saving home, so save 1 is due in 2s",
  ]
}
