fn read_minutes(text: Str) -> List<Minutes> {
  var sheet = Sheet(text), all = List<Minutes>()
  column = sheet.column(["minutes", "duration"])
  while sheet.next() { all.push(sheet.minutes(column)) }
  all
}

test "a spreadsheet's habits are accepted" {
  expect read_minutes("\u{feff}Site, Duration ,Note\r\n\"A, B\", 5\r\n,,\r\n\r\nC,7,x,,\r\n")
    == [5, 7]
}

test "a mistake names its line" {
  expect read_minutes("") fails Mistake { line: 1, message: "there are no headings" }
  expect read_minutes("site\n") fails Mistake {
    line: 1,
    message: "there's no column for \"minutes\"",
  }

  expect read_minutes("minutes,duration\n") fails Mistake {
    line: 1,
    message: "there are two columns for \"minutes\"",
  }

  expect read_minutes("minutes\n1\n\n1441\n") fails Mistake {
    line: 4,
    message: "minutes should be a whole number from 0 to 1440, not \"1441\"",
  }

  expect read_minutes("minutes\n1,5\n") fails Mistake { line: 2, .. }
  expect read_minutes("minutes\n\"1\n") fails Mistake { line: 2, .. }
}

test "a cell under an empty heading isn't lost" {
  expect read_minutes("minutes,,\n1,,\n1,5,\n") fails Mistake { line: 3, .. }
}

type Padding = Int where 0 <= it <= 3
type ExtraCells = List<Bool> where it.size <= 4

test "a row is refused just if it has something past the last heading, however it's padded" (
  padding: Padding,
  are_filled: ExtraCells,
) {
  extras = are_filled.map(is_filled => if is_filled { ",Jay" } else { ", " }).join("")
  text = "minutes,note{each(",", ", ").repeat(padding)}\n5,windy{extras}\n"
  if are_filled.has(true) {
    expect read_minutes(text) fails Mistake { line: 2, .. }
  } else {
    expect read_minutes(text) == [5]
  }
}
