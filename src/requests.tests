test parse {
  "launch game-2.sh" => :play(:launch("game-2.sh"))
  " overlay  menu "  => :play(:overlay("menu"))
  "dismiss"          => :play(:dismiss)
  "home"             => :play(:home)
  "close game"       => :close("game")
  "kill game"        => :kill("game")
  "input A"          => :input("A")
  "limit 1"          => :set_limit(1)
  "limit none"       => :set_limit(none)
  "limit"            => :show_limit
  "status"           => :status
  "timeline"         => :timeline
}

expect parse(each("", "launch", "launch a b", "home now", "HOME", "input")) fails Refused { .. }
expect parse("launch {each("..", ".hidden", "../x", "/bin/sh", "a/b", "é")}") fails Refused { .. }
expect parse("{each("close", "kill")}{each("", " a b", " ../x")}") fails Refused { .. }
expect parse([0xff]) fails Refused { .. }
