// The text of the datagrams. README.md describes it.
import ./journal { MarkNumber, Report }
import ./place { Degrees, Latitude, Longitude, Place }

pub const max_request_size = 512

pub type Command = report(Report)

fn parse_mark(word: Str) -> MarkNumber? { MarkNumber.of(try word.parse_digits(10)) }

fn parse_place(latitude: Str, longitude: Str) -> Place? {
  Place {
    latitude: try Latitude.of(try Degrees.read(latitude)),
    longitude: try Longitude.of(try Degrees.read(longitude)),
  }
}

pub fn parse_command(text: Str) -> Command? {
  match text.words().list() {
    ["LISTED", mark, latitude, longitude] => :report(Report {
      mark: try parse_mark(mark),
      event: :listed(try parse_place(latitude, longitude)),
    })
    else => none
  }
}

// Replies may arrive in any order, so each says which report it's about.
fn subject(report: Report) -> Text { "{report.event.name.upper_ascii()} {report.mark}" }

pub fn confirmation(report: Report) -> Text { "OK {subject(report)}\n" }

pub fn refusal(report: Report, reason: Str) -> Text { "ERR {reason} {subject(report)}\n" }
