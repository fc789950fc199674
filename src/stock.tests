import ./helpers { sizes_of }

fn counts_in(text: Str) -> List<Count?>? {
  parse_stock(text, sizes_of([6, 9, 20])).map(bins => bins.map(bin => bin.count))
}

test "sizes may come in any order, and one that isn't listed is unlimited" {
  expect parse_stock("20=2,6=4", sizes_of([6, 9, 20]))
    == [Bin { size: 6, count: 4 }, Bin { size: 9, count: none }, Bin { size: 20, count: 2 }]
}

test "a count is from 0 to a billion" {
  expect counts_in("6=0,9=1000000000") == [0, 1_000_000_000, none]
  expect counts_in(each("6=-1", "6=1000000001", "6=18446744073709551617")) is none
}

test "spaces and leading zeros are ignored" { expect counts_in(" 06 = 04 , 9=1") == [4, 1, none] }

test "an empty list or a malformed entry is refused" {
  expect counts_in(each("", " ", ",", "6", "6=", "=4", "6=4,", "6=4=2", "6=+4", "6=1.5")) is none
}

test "a size that isn't on sale, or is listed twice, is refused" {
  expect counts_in(each("12=3", "0=1", "6=4,9=3,6=4", "6=0,06=1")) is none
}
