import ./helpers { january }

fn entry(day: Int, text: Str) -> Entry { Entry { date: january(day), text } }

test "the file is plain text under a heading for each day" {
  expect encode([entry(6, "rain"), entry(7, "#1 hen\nsun")])
    == "# 2027-01-06\nrain\n\n# 2027-01-07\n\\#1 hen\nsun\n\n"
}

type Piece = any_text(Text) | heading | backslash | line_break | carriage_return

test "whatever is written reads back the same" (days: List<List<Piece>>) {
  var texts = Map<Date, Text>()
  for index, pieces in days {
    for piece in pieces {
      texts.get_or_insert(january(index % 31 + 1), "").add(match piece {
        :any_text(text) => text[..]
        :heading => "# 2027-01-01"
        :backslash => "\\"
        :line_break => "\n"
        :carriage_return => "\r"
      })
    }
  }

  expect decode(encode(in_order(texts))) == in_order(texts)
}

test "a file that was written by hand may repeat a day, or be out of order" {
  expect decode("\n# 2027-01-07\nsun\n#2027-01-02 \nfog\n# 2027-01-07\nhail")
    == [entry(2, "fog"), entry(7, "sun\nhail")]
}

expect decode("shopping list") fails Malformed { line_number: 1 }
expect decode("# 2027-01-07\nsun\n# 2027-02-30\n") fails Malformed { line_number: 3 }

test "a save keeps the days that someone else wrote" {
  change = Change { date: january(7), before: "sun", after: "sunny" }
  expect merge([entry(7, "sun"), entry(8, "fog")], [change])
    == Saved { entries: [entry(7, "sunny"), entry(8, "fog")], clashes: [] }
}

test "a day that two people changed keeps both versions" {
  change = Change { date: january(7), before: "sun", after: "sunny" }
  expect merge([entry(7, "hail")], [change])
    == Saved { entries: [entry(7, "sunny\n[Written elsewhere: hail]")], clashes: [january(7)] }
}
