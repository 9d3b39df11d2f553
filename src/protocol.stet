// The notices that an app is sent and the reports that it makes, each of which is a line of text.
import streams
import ./app { Ticket, Work }
import ./roster { Ending, Transition }

// No report is this long. Other output, of any length, is skipped.
const max_report_bytes = 256

// An app writes the first two. Its exit is reported for it, after all that it wrote.
pub type Report = saved(Ticket) | work(Work?) | exited(Ending)

pub fn notice_for(transition: Transition) -> Text? {
  match transition.to {
    :shown(role) => if role.has_focus { "focus\n" } else { "blur\n" }
    :saving(_) if transition.from is :saving(_) => none  // It has been asked already.
    :saving(save) => "save {save.ticket} {(save.deadline - transition.at).ms()}\n"
    :background(turn) => "turn {turn.work.name} {(turn.ends - transition.at).ms()}\n"
    :closed | :frozen(_) => none
  }
}

pub fn input_notice(button: Str) -> Text { "input {button}\n" }

// Finds the reports in an app's output, however that's split.
pub type ReportReader { lines: streams.LineReader }

pub fn ReportReader.new() -> ReportReader {
  ReportReader { lines: streams.LineReader.new(max_report_bytes) }
}

pub fn ReportReader.read(edit self, take bytes: List<u8>) -> List<Report> {
  var reports = List<Report>()
  loop {
    has_line = @lines.next_from_buffer(edit bytes, false) catch streams.LineTooLong(_) { continue }
    if not has_line { return reports }
    if parse_report(@lines.line()) is some(report) { reports.push(report) }
  }
}

fn parse_report(line: [u8]) -> Report? {
  match (try line.utf8()).cut(' ') {
    ("saved", some(ticket)) => :saved(try ticket.to_int())
    ("work", some("none")) => :work(none)
    ("work", some(kind)) => :work(try Work.from_name(kind))
    else => none
  }
}
