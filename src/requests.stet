// The commands on the socket. A client sends one line, and gets any number of lines back, the last
// of which is "ok" or begins with "error: ".
import ./app { AppLimit, limit_text }
import ./roster { Move }

pub type Request =
  | play(Move)
  | close(Text)
  | kill(Text)
  | input(Text)
  | set_limit(AppLimit?)
  | show_limit
  | status
  | timeline

pub data Refused { reason: Text }

// The value after `limit`, which the command line and the socket read in the same way.
pub data NewLimit { max_apps: AppLimit? }

pub NewLimit is Shown {
  fn text(self) -> Text { limit_text(@max_apps) }
}

pub NewLimit is FromText {
  misfit = limit_rule

  fn read(text: Str) -> NewLimit? {
    if text == "none" { return NewLimit { max_apps: none } }
    NewLimit { max_apps: try AppLimit.of(try text.to_int()) }
  }
}

const limit_rule = "has to be a whole number that's at least 1, or none"

pub const success = "ok"
pub const error_prefix = "error: "

const commands = "launch APP, overlay APP, dismiss, home, close APP, kill APP, input BUTTON, "
  + "limit [N|none], status or timeline"

const name_bytes = ascii_set_where(c => c is 'a'..='z' | 'A'..='Z' | '0'..='9' | '-' | '_' | '.')

pub fn parse(line: [u8]) -> Request {
  text = line.utf8() else fail Refused { reason: "the command isn't UTF-8" }
  match text.words().list() {
    ["launch", name] => :play(:launch(checked_name(name)))
    ["overlay", name] => :play(:overlay(checked_name(name)))
    ["dismiss"] => :play(:dismiss)
    ["home"] => :play(:home)
    ["close", name] => :close(checked_name(name))
    ["kill", name] => :kill(checked_name(name))
    ["input", button] => :input(button)
    ["limit", value] => :set_limit(checked_limit(value))
    ["limit"] => :show_limit
    ["status"] => :status
    ["timeline"] => :timeline
    else => fail Refused { reason: "expected {commands}" }
  }
}

// A name is a file in the apps folder, and is shown in the timeline as one word.
fn checked_name(name: Str) -> Text {
  if name.starts_with(".") or not name.bytes.all(byte => name_bytes.has(byte)) {
    fail Refused { reason: "an app's name has letters, digits, -, _ and ., and no dot in front" }
  }

  name
}

fn checked_limit(value: Str) -> AppLimit? {
  limit = NewLimit.read(value) else fail Refused { reason: "the limit {limit_rule}" }
  limit.max_apps
}
