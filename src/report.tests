// These tests run the real main on a simulated machine, and compare what it prints with reports
// that are written out. drawn_reports.tests compares it with a slow model's.
import server/scenarios { run_command, write_file }
import ./helpers { lines_starting, report_for }
import ./main { with_tool }

// The whole report on the sizes 6, 9 and 20, around the lines that `served` the orders. For each
// size, `lost_orders` has those that retiring it would lose, with spaces between them.
fn report_on_6_9_20(served: Str, shown: Size, lost_orders: [Str]) -> Text {
  without_6 = listing("6 12 15 21 24 26 30 32 33 35 39", shown)
  without_9 = listing("9 15 21 27 29 33 35 39 41 45 47", shown)
  without_20 = listing("20 26 29 32 35 38 40 41 44 46 47", shown)
  """
    Pack sizes: 6, 9, 20
    The largest unfillable order is 43. In all, 22 quantities can't be filled.

    {served}

    Retiring 6 loses 54 quantities{without_6}
      The largest unfillable order would be 151.
    {lost_orders_line(lost_orders[0], shown)}
    Retiring 9 loses infinitely many quantities{without_9}
      Every remaining size is a multiple of 2.
    {lost_orders_line(lost_orders[1], shown)}
    Retiring 20 loses infinitely many quantities{without_20}
      Every remaining size is a multiple of 3.
    {lost_orders_line(lost_orders[2], shown)}
    """
}

fn lost_orders_line(orders: Str, shown: Size) -> Text {
  if orders.is_empty() { return "" }
  "  It would lose {orders.words().count()} of the orders above{listing(orders, shown)}\n"
}

fn listing(numbers: Str, shown: Size) -> Text {
  if shown == 0 { return "." }
  items = numbers.words().list()
  ": {items.first_items(shown).join(", ")}{if items.size > shown { ", ..." } else { "" }}"
}

// The opening lines

test "a largest unfillable order is given only if there is one" with scenarios {
  with_tool(() => {
    expect run_command("6,9,20").stdout.lines()[1]
      == "The largest unfillable order is 43. In all, 22 quantities can't be filled."
    expect run_command("2,3").stdout.lines()[1]
      == "The largest unfillable order is 1. In all, 1 quantity can't be filled."
    expect run_command("1,5").stdout.lines()[1] == "Every order can be filled."
    expect run_command("6,9").stdout.lines()[1]
      == "Unfillable orders never end: every size is a multiple of 3."
    expect not run_command("6,9,21").stdout.contains("largest")
  })
}

// Orders without --stock

test "each order gets a line, in the order given" with scenarios {
  with_tool(() => {
    expect lines_starting(
      "Order ",
      run_command("6,9,20 44 0 9 43 9 1000000000000000000000000000001"),
    )
      == [
        "Order 44: 1 x 20 + 2 x 9 + 1 x 6 (4 packs)",
        "Order 0: no packs",
        "Order 9: 1 x 9 (1 pack)",
        "Order 43: impossible, nearest are 42 and 44",
        "Order 9: 1 x 9 (1 pack)",
        "Order 1000000000000000000000000000001: 49999999999999999999999999999 x 20 + 1 x 9 + 2 x 6"
          + " (50000000000000000000000000002 packs)",
      ]
  })
}

test "an impossible order is offered the nearest amounts" with scenarios {
  with_tool(() => {
    expect lines_starting("Order ", run_command("12,20 5 26 1000000000000000000000000000001")) == [
      "Order 5: impossible, nearest is 12 (nothing below)",
      "Order 26: impossible, nearest are 24 and 32",
      "Order 1000000000000000000000000000001: impossible, nearest are"
        + " 1000000000000000000000000000000 and 1000000000000000000000000000004",
    ]
  })
}

test "a pack of 1 fills every order, and makes the other sizes" with scenarios {
  with_tool(() => {
    expect report_for("250,1,500 760 --show 2") == """
      Pack sizes: 1, 250, 500
      Every order can be filled.

      Order 760: 1 x 500 + 1 x 250 + 10 x 1 (12 packs)

      Retiring 1 loses infinitely many quantities: 1, 2, ...
        Every remaining size is a multiple of 250.
        It would lose 1 of the orders above: 760

      Retiring 250 loses nothing, as the other sizes make it.

      Retiring 500 loses nothing, as the other sizes make it.

      """
  })
}

test "a single size fills just its multiples" with scenarios {
  with_tool(() => {
    expect report_for("7 21 22") == """
      Pack sizes: 7
      Unfillable orders never end: every size is a multiple of 7.

      Order 21: 3 x 7 (3 packs)
      Order 22: impossible, nearest are 21 and 28

      Retiring 7 loses every quantity, as it's the only size.

      """
  })
}

// Orders from stock

test "orders are served from the stock that's left, and the picks are added up" with scenarios {
  with_tool(() => {
    report = report_for("6,9,20 44 40 43 18 60 --stock 6=4,9=3,20=2 --show 3")
    served = """
      Order 44: 1 x 20 + 2 x 9 + 1 x 6 (4 packs)
      Order 40: short of stock, nearest are 38 and 41
      Order 43: impossible, nearest are 41 and 47
      Order 18: 3 x 6 (3 packs)
      Order 60: short of stock, nearest is 29 (nothing above)

      Orders filled: 2 of 5
      Size 6: pick 4, leaving 0
      Size 9: pick 2, leaving 1
      Size 20: pick 1, leaving 1
      """
    expect report == report_on_6_9_20(served, shown: 3, lost_orders: ["44", "", "44 40"])
  })
}

test "a tie goes to the larger sizes, and a count of 0 doesn't change the retirements"
    with scenarios {
  with_tool(() => {
    report = report_for("2,3,4,5,11 7 7 5 11 --stock 5=1,4=1,3=1,2=2,11=0 --show 2")
    expect report == """
      Pack sizes: 2, 3, 4, 5, 11
      The largest unfillable order is 1. In all, 1 quantity can't be filled.

      Order 7: 1 x 5 + 1 x 2 (2 packs)
      Order 7: 1 x 4 + 1 x 3 (2 packs)
      Order 5: short of stock, nearest is 2 (nothing above)
      Order 11: short of stock, nearest is 2 (nothing above)

      Orders filled: 2 of 4
      Size 2: pick 1, leaving 1
      Size 3: pick 1, leaving 0
      Size 4: pick 1, leaving 0
      Size 5: pick 1, leaving 0
      Size 11: pick 0, leaving 0

      Retiring 2 loses 1 quantity: 2
        The largest unfillable order would be 2.

      Retiring 3 loses 1 quantity: 3
        The largest unfillable order would be 3.

      Retiring 4 loses nothing, as the other sizes make it.

      Retiring 5 loses nothing, as the other sizes make it.

      Retiring 11 loses nothing, as the other sizes make it.

      """
  })
}

test "an unfilled order may have nothing below, nothing above or nothing at all" with scenarios {
  with_tool(() => {
    report = report_for("4,10 20 3 14 4 5 0 --stock 10=1,4=1 --show 2")
    expect report == """
      Pack sizes: 4, 10
      Unfillable orders never end: every size is a multiple of 2.

      Order 20: short of stock, nearest is 14 (nothing above)
      Order 3: impossible, nearest is 4 (nothing below)
      Order 14: 1 x 10 + 1 x 4 (2 packs)
      Order 4: short of stock, nothing is left
      Order 5: impossible, nothing is left
      Order 0: no packs

      Orders filled: 2 of 6
      Size 4: pick 1, leaving 0
      Size 10: pick 1, leaving 0

      Retiring 4 loses infinitely many quantities: 4, 8, ...
        Every remaining size is a multiple of 10.
        It would lose 2 of the orders above: 14, 4

      Retiring 10 loses infinitely many quantities: 10, 14, ...
        Every remaining size is a multiple of 4.
        It would lose 1 of the orders above: 14

      """
  })
}

test "a size that isn't listed is unlimited, even for an enormous order" with scenarios {
  with_tool(() => {
    write_file("orders.txt", "1000000000000000000001\n20\n12\n")
    report = report_for("6,9,20 60 --stock 20=1000000000,6=5 --show 0 --file orders.txt")
    served = """
      Order 60: 3 x 20 (3 packs)
      Order 1000000000000000000001: 999999997 x 20 + 111111111108888888895 x 9 + 1 x 6 (111111111109888888893 packs)
      Order 20: short of stock, nearest are 18 and 21
      Order 12: 2 x 6 (2 packs)

      Orders filled: 3 of 4
      Size 6: pick 3, leaving 2
      Size 9: pick 111111111108888888895
      Size 20: pick 1000000000, leaving 0
      """
    expect report == report_on_6_9_20(served, shown: 0, lost_orders: [
      "12",
      "1000000000000000000001",
      "1000000000000000000001 20",
    ])
  })
}

test "large orders are filled from large counts" with scenarios {
  with_tool(() => {
    report = report_for(
      "137,251,499,997 5000000 1994 123456789012 --stock 997=3000,499=5000,251=40,137=1000000000 --show 0"
    )
    expect report == """
      Pack sizes: 137, 251, 499, 997
      The largest unfillable order is 4857. In all, 2746 quantities can't be filled.

      Order 5000000: 3000 x 997 + 4025 x 499 + 1 x 251 + 2 x 137 (7028 packs)
      Order 1994: short of stock, nearest are 1986 and 1996
      Order 123456789012: 971 x 499 + 26 x 251 + 901140861 x 137 (901141858 packs)

      Orders filled: 2 of 3
      Size 137: pick 901140863, leaving 98859137
      Size 251: pick 27, leaving 13
      Size 499: pick 4996, leaving 4
      Size 997: pick 3000, leaving 0

      Retiring 137 loses 15998 quantities.
        The largest unfillable order would be 37137.

      Retiring 251 loses 4598 quantities.
        The largest unfillable order would be 14327.

      Retiring 499 loses 3782 quantities.
        The largest unfillable order would be 12901.

      Retiring 997 loses 988 quantities.
        The largest unfillable order would be 7127.
        It would lose 1 of the orders above.

      """
  })
}

test "the pick list is printed even when there are no orders" with scenarios {
  with_tool(() => {
    report = report_for("250,500 --stock 500=12 --show 1")
    expect report == """
      Pack sizes: 250, 500
      Unfillable orders never end: every size is a multiple of 250.

      Orders filled: 0 of 0
      Size 250: pick 0
      Size 500: pick 0, leaving 12

      Retiring 250 loses infinitely many quantities: 250, ...
        Every remaining size is a multiple of 500.

      Retiring 500 loses nothing, as the other sizes make it.

      """
  })
}

// Carrying the stock over

test "--carry ends the pick list with the stock that's left, and adds nothing else" with scenarios {
  with_tool(() => {
    arguments = "6,9,20 44 43 40 --stock 6=4,20=5 --show 3"
    served = """
      Order 44: 1 x 20 + 2 x 9 + 1 x 6 (4 packs)
      Order 43: impossible, nearest are 42 and 44
      Order 40: 2 x 20 (2 packs)

      Orders filled: 2 of 3
      Size 6: pick 1, leaving 3
      Size 9: pick 2
      Size 20: pick 3, leaving 2
      Carry over: --stock 6=3,20=2
      """
    expected = report_on_6_9_20(served, shown: 3, lost_orders: ["44", "", "44 40"])
    expect report_for("{arguments} --carry") == expected
    expect report_for(arguments) == expected.replace("Carry over: --stock 6=3,20=2\n", "")
  })
}

test "the next run starts from the stock that was carried over" with scenarios {
  with_tool(() => {
    report = report_for("6,9,20 26 18 --stock 6=3,20=2 --carry --show 3")
    served = """
      Order 26: 1 x 20 + 1 x 6 (2 packs)
      Order 18: 2 x 9 (2 packs)

      Orders filled: 2 of 2
      Size 6: pick 1, leaving 2
      Size 9: pick 2
      Size 20: pick 1, leaving 1
      Carry over: --stock 6=2,20=1
      """
    expect report == report_on_6_9_20(served, shown: 3, lost_orders: ["26", "", "26"])
  })
}

test "the carried sizes are plain and smallest first, whether or not they were picked"
    with scenarios {
  with_tool(() => {
    report = report_for(
      "25,60,144,500 750 5000 90 120 --carry --stock '500=3, 0144 = 06,25=30,60=12' --show 1"
    )
    expect report == """
      Pack sizes: 25, 60, 144, 500
      The largest unfillable order is 791. In all, 396 quantities can't be filled.

      Order 750: 1 x 500 + 10 x 25 (11 packs)
      Order 5000: short of stock, nearest is 3084 (nothing above)
      Order 90: impossible, nearest are 85 and 100
      Order 120: 2 x 60 (2 packs)

      Orders filled: 2 of 4
      Size 25: pick 10, leaving 20
      Size 60: pick 2, leaving 10
      Size 144: pick 0, leaving 6
      Size 500: pick 1, leaving 2
      Carry over: --stock 25=20,60=10,144=6,500=2

      Retiring 25 loses infinitely many quantities: 25, ...
        Every remaining size is a multiple of 4.
        It would lose 1 of the orders above: 750

      Retiring 60 loses 1320 quantities: 60, ...
        The largest unfillable order would be 3431.
        It would lose 1 of the orders above: 120

      Retiring 144 loses infinitely many quantities: 144, ...
        Every remaining size is a multiple of 5.

      Retiring 500 loses nothing, as the other sizes make it.

      """
  })
}

test "stock is carried over even with no orders and --show 0" with scenarios {
  with_tool(() => {
    report = report_for("250,500 --stock 500=12 --show 0 --carry")
    expect report == """
      Pack sizes: 250, 500
      Unfillable orders never end: every size is a multiple of 250.

      Orders filled: 0 of 0
      Size 250: pick 0
      Size 500: pick 0, leaving 12
      Carry over: --stock 500=12

      Retiring 250 loses infinitely many quantities.
        Every remaining size is a multiple of 500.

      Retiring 500 loses nothing, as the other sizes make it.

      """
  })
}

test "the largest counts are carried over, and an unlimited size isn't" with scenarios {
  with_tool(() => {
    report = report_for(
      "6,9,20 --carry --stock 9=1000000000,6=1000000000 --file - --show 0",
      input: "1000000000000000000001\n0\n18\n",
    )
    served = """
      Order 1000000000000000000001: 49999999999999999999 x 20 + 1 x 9 + 2 x 6 (50000000000000000002 packs)
      Order 0: no packs
      Order 18: 2 x 9 (2 packs)

      Orders filled: 3 of 3
      Size 6: pick 2, leaving 999999998
      Size 9: pick 3, leaving 999999997
      Size 20: pick 49999999999999999999
      Carry over: --stock 6=999999998,9=999999997
      """
    expect report == report_on_6_9_20(served, shown: 0, lost_orders: [
      "", "1000000000000000000001", "1000000000000000000001",
    ])
  })
}

test "a size of ten million can be sold, stocked and carried over" with scenarios {
  with_tool(() => {
    report = report_for("10000000,5000000 15000000 --stock 10000000=1,5000000=3 --carry --show 0")
    expect report == """
      Pack sizes: 5000000, 10000000
      Unfillable orders never end: every size is a multiple of 5000000.

      Order 15000000: 1 x 10000000 + 1 x 5000000 (2 packs)

      Orders filled: 1 of 1
      Size 5000000: pick 1, leaving 2
      Size 10000000: pick 1, leaving 0
      Carry over: --stock 5000000=2,10000000=0

      Retiring 5000000 loses infinitely many quantities.
        Every remaining size is a multiple of 10000000.
        It would lose 1 of the orders above.

      Retiring 10000000 loses nothing, as the other sizes make it.

      """
  })
}

test "when every listed size runs out, the later orders are offered the unlimited one"
    with scenarios {
  with_tool(() => {
    report = report_for("6,9,20 40 12 40 5 --stock 6=2,20=2 --carry --show 1")
    served = """
      Order 40: 2 x 20 (2 packs)
      Order 12: 2 x 6 (2 packs)
      Order 40: short of stock, nearest are 36 and 45
      Order 5: impossible, nearest is 9 (nothing below)

      Orders filled: 2 of 4
      Size 6: pick 2, leaving 0
      Size 9: pick 0
      Size 20: pick 2, leaving 0
      Carry over: --stock 6=0,20=0
      """
    expect report == report_on_6_9_20(served, shown: 1, lost_orders: ["12", "", "40 40"])
  })
}

test "a size that has run out is carried as 0, so that the next run can't pick it" with scenarios {
  with_tool(() => {
    expect report_for("6,9,20 40 --stock 6=3,20=2 --carry")
      .lines()
      .has("Carry over: --stock 6=3,20=0")
    expect lines_starting("Order ", run_command("6,9,20 40 --stock 6=3,20=0"))
      == ["Order 40: short of stock, nearest are 39 and 42"]
    expect report_for("4,10 4 --stock 10=0,4=1 --carry").lines().has("Carry over: --stock 4=0,10=0")
  })
}

// Retirements

test "each size gets the cost of retiring it" with scenarios {
  with_tool(() => {
    expect run_command("2,3,4").stdout == """
      Pack sizes: 2, 3, 4
      The largest unfillable order is 1. In all, 1 quantity can't be filled.

      Retiring 2 loses 2 quantities: 2, 5
        The largest unfillable order would be 5.

      Retiring 3 loses infinitely many quantities: 3, 5, 7, 9, 11, 13, 15, 17, 19, 21, ...
        Every remaining size is a multiple of 2.

      Retiring 4 loses nothing, as the other sizes make it.

      """
    expect lines_starting("Retiring ", run_command("7"))
      == ["Retiring 7 loses every quantity, as it's the only size."]
  })
}

test "a retirement names the given orders that it would lose" with scenarios {
  with_tool(() => {
    expect run_command("6,9,20 44 43 100 15 --show 1").stdout == """
      Pack sizes: 6, 9, 20
      The largest unfillable order is 43. In all, 22 quantities can't be filled.

      Order 44: 1 x 20 + 2 x 9 + 1 x 6 (4 packs)
      Order 43: impossible, nearest are 42 and 44
      Order 100: 5 x 20 (5 packs)
      Order 15: 1 x 9 + 1 x 6 (2 packs)

      Retiring 6 loses 54 quantities: 6, ...
        The largest unfillable order would be 151.
        It would lose 2 of the orders above: 44, ...

      Retiring 9 loses infinitely many quantities: 9, ...
        Every remaining size is a multiple of 2.
        It would lose 1 of the orders above: 15

      Retiring 20 loses infinitely many quantities: 20, ...
        Every remaining size is a multiple of 3.
        It would lose 2 of the orders above: 44, ...

      """
  })
}

test "--show sets how many lost quantities are listed" with scenarios {
  with_tool(() => {
    expect lines_starting("Retiring ", run_command("2,3,4 --show 0"))[0]
      == "Retiring 2 loses 2 quantities."
    expect lines_starting("Retiring ", run_command("2,3,4 --show 1"))[0]
      == "Retiring 2 loses 2 quantities: 2, ..."
    expect lines_starting("Retiring ", run_command("2,3,4 --show 2"))[0]
      == "Retiring 2 loses 2 quantities: 2, 5"
    expect run_command("2,3,4 --show -1").exit_code == 2
  })
}

test "ten lost quantities are listed by default, and an enormous order may be lost" with scenarios {
  with_tool(() => {
    report = report_for("20,6,9 44 43 5 0 9 1000000000000000000001")
    served = """
      Order 44: 1 x 20 + 2 x 9 + 1 x 6 (4 packs)
      Order 43: impossible, nearest are 42 and 44
      Order 5: impossible, nearest is 6 (nothing below)
      Order 0: no packs
      Order 9: 1 x 9 (1 pack)
      Order 1000000000000000000001: 49999999999999999999 x 20 + 1 x 9 + 2 x 6 (50000000000000000002 packs)
      """
    expect report == report_on_6_9_20(served, shown: 10, lost_orders: [
      "44",
      "9 1000000000000000000001",
      "44 1000000000000000000001",
    ])
  })
}

test "an order that's repeated in a file is answered and lost each time" with scenarios {
  with_tool(() => {
    write_file("orders.txt", "\u{feff}26\r\n\r\n  044 \r\n44\r\n1000000000000000000000000000001")
    expect report_for("12,20 5 -f orders.txt --show 2") == """
      Pack sizes: 12, 20
      Unfillable orders never end: every size is a multiple of 4.

      Order 5: impossible, nearest is 12 (nothing below)
      Order 26: impossible, nearest are 24 and 32
      Order 44: 1 x 20 + 2 x 12 (3 packs)
      Order 44: 1 x 20 + 2 x 12 (3 packs)
      Order 1000000000000000000000000000001: impossible, nearest are 1000000000000000000000000000000 and 1000000000000000000000000000004

      Retiring 12 loses infinitely many quantities: 12, 24, ...
        Every remaining size is a multiple of 20.
        It would lose 2 of the orders above: 44, 44

      Retiring 20 loses infinitely many quantities: 20, 32, ...
        Every remaining size is a multiple of 12.
        It would lose 2 of the orders above: 44, 44

      """
  })
}
