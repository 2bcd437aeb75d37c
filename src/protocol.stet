// The text of the datagrams. README.md describes it.
import ./journal { Count, Event, MarkNumber, Objection, Report, Status }
import ./place { Degrees, Latitude, Longitude, Place }
import ./space
import ./subscription { PositionNumber, Stamp, Update }
import ./view { Range }

pub const max_request_size = 512
pub const cookie_size = 16
const min_token_size = 16

// Anything shorter is ignored, so that a challenge is never larger than the request that it
// answers, and is no use for flooding a forged sender.
const min_request_size = challenge("0".repeat(cookie_size)).size

pub data Request { token: Str, cookie: Str, command: Str }

pub type Command =
  | check_in(PositionNumber, Place, Range?)
  | acknowledge(Stamp)
  | report(Report)
  | look(MarkNumber)

// Each reason for an `ERR`.
pub type Refusal =
  | unknown_token
  | bad_syntax
  | too_often
  | no_room_to_subscribe
  | never_listed(MarkNumber)  // for a lookup
  | not_a_keeper(Report)
  | objected_to(Report, Objection)
  | maybe_unsaved(Report)

// No reply of the broker's passes for a request, so two brokers can't be set answering each other.
pub fn parse_request(datagram: [u8]) -> Request? {
  if datagram.size < min_request_size { return none }
  (token, rest) = (try datagram.utf8()).cut(' ')
  (cookie, command) = (try rest).cut(' ')
  if token.size < min_token_size { return none }
  Request { token, cookie, command: try command }
}

fn parse_count(word: Str) -> Int? { Int.of(try word.parse_digits(10)) }

fn parse_position(word: Str) -> PositionNumber? { PositionNumber.of(try parse_count(word)) }

fn parse_mark(word: Str) -> MarkNumber? { MarkNumber.of(try word.parse_digits(10)) }

fn parse_place(latitude: Str, longitude: Str) -> Place? {
  Place {
    latitude: try Latitude.of(try Degrees.read(latitude)),
    longitude: try Longitude.of(try Degrees.read(longitude)),
  }
}

// `rest` is the words that end the check-in, which may give its range.
fn parse_check_in(position: Str, place: Place, rest: [Str]) -> Command? {
  range: Range? = match rest {
    [] => none
    [word] => try Range.of(try parse_count(word))
    else => return none
  }

  :check_in(try parse_position(position), place, range)
}

// `rest` is the words that end the report, which may give its count.
fn parse_report(mark: Str, event: Event, rest: [Str]) -> Command? {
  count: Count = match rest {
    [] => 0
    [word] => try Count.of(try word.parse_digits(10))
    else => return none
  }

  :report(Report { mark: try parse_mark(mark), event, count })
}

pub fn parse_command(text: Str) -> Command? {
  words = text.words().list()
  match words {
    ["AT", position, latitude, longitude, ..] =>
      parse_check_in(position, try parse_place(latitude, longitude), words[4..])
    ["ACK", position, revision] => :acknowledge(Stamp {
      position: try parse_position(position),
      revision: try parse_count(revision),
    })
    ["LISTED", mark, latitude, longitude] =>
      parse_report(mark, :listed(try parse_place(latitude, longitude)), [])
    ["RECOVERED", mark, ..] => parse_report(mark, :recovered, words[2..])
    ["RETRACTED", mark, ..] => parse_report(mark, :retracted, words[2..])
    ["DESTROYED", mark, ..] => parse_report(mark, :destroyed, words[2..])
    ["CORRECTED", mark, latitude, longitude, ..] =>
      parse_report(mark, :corrected(try parse_place(latitude, longitude)), words[4..])
    ["LOOK", mark] => :look(try parse_mark(mark))
    else => none
  }
}

pub fn challenge(cookie: Str) -> Text { "COOKIE {cookie}\n" }

fn subject(report: Report) -> Text { "{report.event.name.upper_ascii()} {report.mark}" }

// Replies may arrive in any order, so each says which report it's about.
fn subject_with_count(report: Report) -> Text {
  if report.count == 0 { subject(report) } else { "{subject(report)} {report.count}" }
}

pub fn confirmation(report: Report) -> Text { "OK {subject_with_count(report)}\n" }

pub fn refusal_text(refusal: Refusal) -> Text {
  match refusal {
    :unknown_token => "ERR token\n"
    :bad_syntax => "ERR syntax\n"
    :too_often => "ERR busy\n"
    :no_room_to_subscribe => "ERR retry\n"
    :never_listed(mark) => "ERR unknown LOOK {mark}\n"
    :not_a_keeper(report) => "ERR keeper {subject_with_count(report)}\n"
    :objected_to(report, objection) => "ERR {objection.name} {subject_with_count(report)}\n"
    :maybe_unsaved(report) => "ERR retry {subject_with_count(report)}\n"
  }
}

pub fn stale(newest: PositionNumber) -> Text { "STALE {newest}\n" }

fn place_text(place: Place) -> Text {
  [place.latitude.text(), place.longitude.text()]
    .map(text => text.without_trailing_zeros())
    .join(" ")
}

pub fn info(mark: MarkNumber, status: Status) -> Text {
  state = if status.is_destroyed { "DESTROYED" } else { "STANDING" }
  find = if status.is_found { "FOUND" } else { "UNFOUND" }
  "INFO {mark} {place_text(status.place)} {state} {status.edition} {find} {status.tally}\n"
}

// A copy has no count.
fn report_text(report: Report) -> Text {
  :listed(place) | :corrected(place) = report.event else return subject(report)
  "{subject(report)} {place_text(place)}"
}

pub fn update_text(update: Update) -> Text {
  Update { stamp, view, copies, missed } = update
  var text = "SET {stamp.position} {stamp.revision} {view.radius}\n"
  for mark in view.marks {
    meters = space.meters_between(view.from, mark.point)
    text.add("MARK {mark.number} {place_text(mark.place)} {meters}\n")
  }

  if missed > 0 { text.add("MISSED {missed}\n") }
  for each in copies {
    text.add("REPORT {each.number} {report_text(each.report)}\n")
  }

  text
}
