fn parse_line(line: Str) -> Request { parse(line.words().list()) }

test "a description is read field by field" {
  expect parse_line("BOARD 17 1970-01-01T00:00:00-03:00 ipe,jatoba 240.5 quarter shed")
    == :change(:describe(17, Description {
      at: Moment.epoch() + 3h,
      candidates: ["ipe", "jatoba"],
      width: 240.5,
      cut: :quarter,
      room: "shed",
    }))
}

test "a bad description is refused with the field that's at fault" {
  at = "2027-01-09T10:00:00Z"
  expect parse_line("BOARD 17 {at} ipe 240 flat") fails :bad_fields
  expect parse_line("BOARD {each("-1", "x", "1000000000")} {at} ipe 240 flat shed") fails :bad_board
  expect parse_line("BOARD 17 2027-01-09 ipe 240 flat shed") fails :bad_time
  expect parse_line("BOARD 17 {at} ipe, 240 flat shed") fails :bad_name
  expect parse_line("BOARD 17 {at} {"ipe,".repeat(16)}ipe 240 flat shed") fails :bad_species
  expect parse_line("BOARD 17 {at} ipe {each("0", "5000.1", "1.25")} flat shed") fails :bad_width
  expect parse_line("BOARD 17 {at} ipe 240 round shed") fails :bad_cut
}

test "a reading is read field by field" {
  expect parse_line("READ 17 1970-01-01T00:00:01Z 18.5 -2 madrid") == :change(
    :measure(17, Reading { at: Moment.epoch() + 1s, value: 18.5, temperature: -2 }, "madrid")
  )
}

test "a bad reading is refused with the field that's at fault" {
  head = "READ 17 2027-01-09T10:00:00Z"
  expect parse_line("{head} 18 25") fails :bad_fields
  expect parse_line(
    "{head} {each("0", "3.9", "100.1", "NaN", "1e99")} 25 madrid"
  ) fails :bad_reading
  expect parse_line("{head} 18 {each("-10.1", "77", "warm")} madrid") fails :bad_temperature
  expect parse_line("{head} 18 25 Madrid") fails :bad_name
}

test "a bad withdrawal is refused with the field that's at fault" {
  at = "2027-01-09T10:00:00Z"
  expect parse_line("WITHDRAW 17 {each("", "{at} 15.0")}") fails :bad_fields
  expect parse_line("WITHDRAW {each("-1", "x", "1000000000")} {at}") fails :bad_board
  expect parse_line("WITHDRAW 17 2027-01-09") fails :bad_time
}

test "a piece's boards are read in any order, and it may have up to 32 or none" {
  most = List.filled_by(32, n => BoardNumber(n))
  (list, expected) = each<(Text, List<BoardNumber>)>(
    ("10,9,999999999", [9, 10, 999_999_999]),
    ("-", []),
    (most.reversed().map(n => "{n}").join(","), most),
  )
  expect parse_line("PIECE 5 1970-01-01T00:00:00Z madrid {list}") == :change(:plan(5, Piece {
    at: Moment.epoch(),
    destination: "madrid",
    boards: Boards(expected),
  }))
}

test "a bad piece is refused with the field that's at fault" {
  at = "2027-01-09T10:00:00Z"
  expect parse_line("PIECE 5 {at} madrid {each("", "1, 2")}") fails :bad_fields
  expect parse_line("PIECE {each("x", "1000000000")} {at} madrid 1") fails :bad_piece
  expect parse_line("PIECE 5 today madrid 1") fails :bad_time
  expect parse_line("PIECE 5 {at} Madrid 1") fails :bad_name

  too_many = List.filled_by(33, n => "{n}").join(",")
  for list in ["3,1,3", "3,03", "1,", ",1", "1,,2", "-,1", "-1", "+1", "1000000000", too_many[..]] {
    expect parse_line("PIECE 5 {at} madrid {list}") fails :bad_boards
  }
}

test "a bad question is refused with the field that's at fault" {
  at = "2027-01-09T10:00:00Z"
  command = each("STATUS", "STOCK")
  expect parse_line("{command} 17 {at} {each("", "madrid santos")}") fails :bad_fields
  expect parse_line("{command} {each("-1", "1000000000")} {at} madrid") fails :bad_board
  expect parse_line("{command} 17 today madrid") fails :bad_time
  expect parse_line("{command} 17 {at} Madrid") fails :bad_name
  expect parse_line("CHECK 5 {at} madrid") fails :bad_fields
  expect parse_line("CHECK {each("x", "1000000000")} {at}") fails :bad_piece
  expect parse_line("CHECK 5 today") fails :bad_time
}

test "a reply is never taken for a request" (words: List<Text>) {
  expect request_words(reply(words.map(word => word[..]), "OK")) is none
}
