// Requests and replies as text. Each is one datagram, and README.md lists their fields.
import time
import ./board { Candidates, Cut, Description, Reading }
import ./piece { Boards, Piece }
import ./refusal { Refusal }
import ./report { Report, Verdict }
import ./span { Span }
import ./status { Status }
import ./summary
import ./units {
  BoardNumber, Celsius, Degrees, MeterValue, Millimeters, Name, Percent, PieceNumber, Width,
}

pub const max_request_size = 1_200

// The most boards that a reply to STOCK lists.
pub const max_listed = 50

pub type Request = change(Change) | question(Question)

pub type Change =
  | describe(BoardNumber, Description)
  | measure(BoardNumber, Reading, destination: Name)
  | withdraw(BoardNumber, at: Moment)
  | plan(PieceNumber, Piece)

pub type Question =
  | status(BoardNumber, at: Moment, destination: Name)
  | check(PieceNumber, at: Moment)
  | stock(first: BoardNumber, at: Moment, destination: Name)

// Returns a request's words, or none for any other datagram. Those get no reply, since two servers
// that answered each other's errors would never stop.
pub fn request_words(datagram: [u8]) -> List<Str>? {
  words = (try datagram.utf8()).words().list()
  if words is ["BOARD" | "READ" | "WITHDRAW" | "PIECE" | "STATUS" | "CHECK" | "STOCK", ..] {
    words
  } else {
    none
  }
}

pub fn parse(words: [Str]) -> Request fails Refusal {
  match words {
    ["STATUS", number, at, destination] =>
      :question(:status(board_number(number), moment(at), name(destination)))
    ["CHECK", number, at] => :question(:check(piece_number(number), moment(at)))
    ["STOCK", number, at, destination] =>
      :question(:stock(board_number(number), moment(at), name(destination)))
    else => :change(parse_change(words))
  }
}

fn parse_change(words: [Str]) -> Change fails Refusal {
  match words {
    ["BOARD", number, at, species, width, cut, room] => :describe(
      board_number(number),
      Description {
        at: moment(at),
        candidates: candidates(species),
        width: Width.of(number_in<Millimeters>(width, :bad_width)) else fail :bad_width,
        cut: Cut.from_name(cut) else fail :bad_cut,
        room: name(room),
      },
    )
    ["READ", number, at, value, temperature, destination] => :measure(
      board_number(number),
      Reading {
        at: moment(at),
        value: MeterValue.of(number_in<Percent>(value, :bad_reading)) else fail :bad_reading,
        temperature: Celsius.of(number_in<Degrees>(temperature, :bad_temperature))
          else fail :bad_temperature,
      },
      name(destination),
    )
    ["WITHDRAW", number, at] => :withdraw(board_number(number), moment(at))
    ["PIECE", number, at, destination, list] => :plan(piece_number(number), Piece {
      at: moment(at),
      destination: name(destination),
      boards: boards(list),
    })
    else => fail :bad_fields
  }
}

fn board_number(word: Str) -> BoardNumber fails Refusal {
  BoardNumber.of(word.parse_digits(10) else fail :bad_board) else fail :bad_board
}

fn piece_number(word: Str) -> PieceNumber fails Refusal {
  PieceNumber.of(word.parse_digits(10) else fail :bad_piece) else fail :bad_piece
}

fn boards(word: Str) -> Boards fails Refusal {
  if word == "-" { return [] }
  numbers = word.split(',').list().map(part => board_number(part)) catch _ { fail :bad_boards }
  Boards.of(numbers.sorted()) else fail :bad_boards
}

fn moment(word: Str) -> Moment fails Refusal { time.parse(word) else fail :bad_time }

fn name(word: Str) -> Name fails Refusal { Name.of(word) else fail :bad_name }

fn candidates(word: Str) -> Candidates fails Refusal {
  Candidates.of(word.split(',').list().map(part => name(part))) else fail :bad_species
}

fn number_in<D: Decimal>(word: Str, refusal: Refusal) -> D fails Refusal {
  D.read(word) else fail refusal
}

// A reply begins with its request's number and time as they were written, so that a meter can tell
// it from a late reply to an earlier request. One that's missing or malformed is shown as "-".
pub fn reply(words: [Str], answer: Str) -> Text {
  number = if words.get(1) is some(word) and word.parse_digits(10) is not none { word } else { "-" }
  at = if words.get(2) is some(word) and time.parse(word) is not none { word } else { "-" }
  "{number} {at} {answer}\n"
}

pub fn report_text(report: Report) -> Text {
  // A meter goes by the first word, so that's never more hopeful than the verdict.
  claim result.starts_with("READY ") == (report.verdict is :ready)
  claim result.starts_with("CONFIRM ") == (report.verdict is :needs_confirming)
  claim result.starts_with("DRYING ") == (report.verdict is :drying(_))
  claim result.starts_with("DUE ") == (report.verdict is :due)
  claim result.starts_with("DRIER-ROOM ") == (report.verdict is :needs_drier_room(_))
  claim if report.verdict is :needs_drier_room(some(room)) {
    result.starts_with("DRIER-ROOM try={room} ")
  }

  claim result.contains(" limit={report.limit} ")
  claim result.ends_with(" readings={report.readings}")

  verdict = verdict_text(report.verdict)
  moisture = span_text(report.moisture)
  width_change = span_text(report.width_change)
  "{verdict} limit={report.limit} moisture={moisture} width-change={width_change} readings={report.readings}"
}

pub fn status_text(status: Status) -> Text {
  claim result.starts_with("READY ") == (status.verdict() is :ready)
  claim result.starts_with("DUE ") == (status.verdict() is :due)

  match status {
    :unmeasured => "DUE readings=0"
    :measured(report, date) => "{report_text(report)} measured={date}"
  }
}

// Each of the piece's boards has the status at the same position.
pub fn piece_text(numbers: [BoardNumber], statuses: [Status]) -> Text {
  require numbers.size == statuses.size

  claim result.starts_with("READY ")
    == (not statuses.is_empty() and every it in statuses { it.verdict() is :ready })

  if statuses.is_empty() { return "EMPTY" }
  whole = summary.of(statuses)
  width_change: Text = if whole.width_change is some(range) {
    "width-change={span_text(range)} "
  } else {
    ""
  }

  each_board = List.filled_by(numbers.size, i => "{numbers[i]}:{word_for(statuses[i].verdict())}")
  "{verdict_text(whole.verdict)} {width_change}boards={each_board.join(",")}"
}

// If there are too many to list, the first that's left out is named as the next.
pub fn stock_text(free: [BoardNumber]) -> Text {
  if free.is_empty() { return "FREE -" }
  listed = free.first_items(max_listed).map(number => "{number}").join(",")
  if free.get(max_listed) is some(next) { "FREE {listed} next={next}" } else { "FREE {listed}" }
}

fn verdict_text(verdict: Verdict) -> Text {
  match verdict {
    :needs_drier_room(some(room)) => "{word_for(verdict)} try={room}"
    :drying(dates) => "{word_for(verdict)} ready={span_text(dates)}"
    else => word_for(verdict)
  }
}

table word_for(verdict: Verdict) -> Str {
  :ready               => "READY"
  :needs_drier_room(_) => "DRIER-ROOM"
  :needs_confirming    => "CONFIRM"
  :drying(_)           => "DRYING"
  :stalled             => "STALLED"
  :measure_again       => "MEASURE-AGAIN"
  :due                 => "DUE"
}

fn span_text<T: Shown + Equal>(span: Span<T>) -> Text {
  if span.low == span.high { "{span.low}" } else { "{span.low}..{span.high}" }
}
