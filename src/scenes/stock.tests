// STOCK, which lists the boards that are READY and in no piece.
import tasks
import server/scenarios { day }
import ./studio {
  add_board, add_boards_of_every_kind, connect, dry_lately, jatoba_alone, plan, replace_tables,
  request, samples, set_clock, status, stock, today, with_server, without_loft,
}

with scenarios

test "STOCK lists just the READY boards that are in no piece" {
  with_server(samples, () => {
    add_boards_of_every_kind()
    set_clock(today)
    expect stock(0) == "FREE 1,3,4"

    expect plan(1, 0, "1,8,9") == "OK"
    set_clock(today)
    expect stock(0) == "FREE 3,4"
    expect stock(5) == "FREE -"
  })
}

fn fifty_even_numbers(first: Int) -> Text { List.filled_by(50, i => "{first + 2 * i}").join(",") }

test "STOCK lists fifty boards, and names the next if there is one" {
  with_server(samples, () => {
    for number in 100..=200 by 2 { add_board(number, dry_lately) }

    expect stock(100) == "FREE {fifty_even_numbers(100)} next=200"
    expect stock(101) == "FREE {fifty_even_numbers(102)}"
  })
}

test "STOCK goes by its destination and the server's clock" {
  with_server(samples, () => {
    expect stock(0, "atlantis") == "ERR no-such-destination"
    expect request("STOCK", 0, today + each(11m, day * -367), "brasilia") == "ERR wrong-clock"

    add_board(0, [("2027-01-04", "12.0"), ("2027-01-05", "12.0")])
    add_board(5, dry_lately, room: "shed")
    add_board(999_999_999, dry_lately)
    expect stock(0, "santos") == "FREE 0,5,999999999"
    expect stock(5) == "FREE 5,999999999"
    set_clock(today + day * 4)
    expect stock(0) == "FREE 999999999"
    expect request("STOCK", 0, today, "brasilia") == "FREE 999999999"
  })
}

test "STOCK leaves out a board whose room or candidate has left the tables" {
  with_server(samples, () => {
    add_board(1, dry_lately, room: "loft")
    add_board(2, dry_lately, species: "ipe,jatoba")
    add_board(3, dry_lately)
    expect stock(0) == "FREE 1,2,3"

    replace_tables(without_loft + jatoba_alone)
    expect stock(0) == "FREE 3"
    expect status(2) == "ERR no-such-species"
  })
}

test "a question that arrives with a change sees all of it or none" {
  with_server(samples, () => {
    for number in 1..=3 { add_board(number, dry_lately) }
    expect plan(1, 0, "1") == "OK"
    connect("other")

    replies = simulate(only: [], () => tasks.map_index(2, i => if i == 0 {
      plan(1, 1, "2,3")
    } else {
      request("STOCK", 0, today, "brasilia", "other")
    }))

    expect replies[0] == "OK" and replies[1][..] is "FREE 2,3" | "FREE 1"
    expect stock(0) == "FREE 1"
  })
}
