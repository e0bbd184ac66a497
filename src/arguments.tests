const huge = "99999999999999999999999"

test "a range is one number, or two with a dash between them" {
  expect Range.read("26-30") == Range { low: 26, high: 30 }
  expect Range.read("9-10") == Range { low: 9, high: 10 }
  expect Range.read(each("8", "8-8", "008-8", "8-008")) == Range { low: 8, high: 8 }
  expect Range.read("0") == Range { low: 0, high: 0 }
}

test "anything else isn't a range" {
  text = each("", "-", "8-", "-8", "10-9", "1-2-3", "1--2", "+8", "8-+9", "8.0", "8 - 9", "x", "８")
  expect Range.read(text) is none
}

test "a range's ends may be huge, and still have to be in order" {
  expect Range.read("8-{huge}") == Range { low: 8, high: Size.largest() }
  expect Range.read(each("{huge}", "{huge}8-{huge}9", "00{huge}-{huge}")) is not none
  expect Range.read(each("{huge}-8", "{huge}9-{huge}8", "1{huge}-00{huge}")) is none
}

test "a whole number is digits alone, however many" {
  (text, value) = each(("0", 0), ("14", 14), ("014", 14), (huge, Size.largest()))
  expect Whole.read(text) == Whole { value }
  expect Whole.read(each("", "-1", "-0", "+1", "1.0", "1e3", "1_000", " 1", "1-2")) is none
}

test "a limit is a whole number from 1 up" {
  (text, value) = each(("1", 1), ("20", 20), (huge, Size.largest()))
  expect Limit.read(text) == Limit { value }
  expect Limit.read(each("", "0", "00", "-1", "+1", "1.5", "all")) is none
}

test "lengths come in any order, and each repeat is kept" {
  expect Lengths.read(each("9,7,7", "7,9,7", "7,07,9"))
    == Lengths { times: Map.of_pairs([(9, 1), (7, 2)]) }
  expect Lengths.read("3") == Lengths { times: Map.of_pairs([(3, 1)]) }
}

test "anything but lengths from 3 to 9 with commas between them is refused" {
  text = each("", ",", "9,", ",9", "9,,7", "9, 7", "9 7", "2", "10", "9,0", "+7", "3-5", huge)
  expect Lengths.read(text) is none
}

test "a square is its row and then its column" {
  expect Square.read(each("1,9", "01,009")) == Square { row: 1, column: 9 }
  expect Square.read("9,1") == Square { row: 9, column: 1 }
}

test "anything but two numbers from 1 to 9 with a comma between them isn't a square" {
  expect Square.read(each("", ",", "3", "3,", ",3", "1,,3", "1,2,3", "1, 3", "1 3", "1-3")) is none
  number = each("0", "10", "-1", "+1", "1.0", "x", "３", huge)
  expect Square.read(each("{number},3", "3,{number}")) is none
}

test "each form reads back what it prints" {
  expect Whole.read("14").map(whole => "{whole}") == "14"
  expect Limit.read("2").map(limit => "{limit}") == "2"
  expect Range.read("26-30").map(range => "{range}") == "26-30"
  expect Lengths.read("9,7,7").map(lengths => "{lengths}") == "9,7,7"
  expect Square.read("1,5").map(square => "{square}") == "1,5"
}
