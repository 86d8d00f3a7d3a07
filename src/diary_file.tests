import ./testing/diaries { january }
import ./testing/facts { understood }

fn entry(day: Int, text: Str) -> Entry { Entry { date: january(day), text } }

test "the file is plain text under a heading for each day" {
  expect encode([entry(6, "rain"), entry(7, "#1 hen\nsun")])
    == "# 2027-01-06\nrain\n\n# 2027-01-07\n\\#1 hen\nsun\n\n"
}

type Piece = any_text(Text) | heading | backslash | line_break | carriage_return

test "whatever is written reads back the same" (days: List<List<Piece>>) {
  var texts = Map<Date, Text>()
  for index, pieces in days {
    for piece in pieces {
      texts.get_or_insert(january(index % 31 + 1), "").add(match piece {
        :any_text(text) => text[..]
        :heading => "# 2027-01-01"
        :backslash => "\\"
        :line_break => "\n"
        :carriage_return => "\r"
      })
    }
  }

  expect decode(encode(in_order(texts))) == in_order(texts)
}

test "a file that was written by hand may repeat a day, or be out of order" {
  expect decode("\n# 2027-01-07\nsun\n#2027-01-02 \nfog\n# 2027-01-07\nhail")
    == [entry(2, "fog"), entry(7, "sun\nhail")]
}

test "a file that was mended in Notepad gains no characters" {
  expect decode("# 2027-01-07\r\nsun\r\nhail\r\n\r\n") == [entry(7, "sun\nhail")]
}

test "a file reads the same with either line ending" (days: [List<Scrap>; 3]) {
  var texts = Map<Date, Text>()
  for at, scraps in days { texts[january(at + 1)] = written(scraps) }
  file = encode(in_order(texts))
  expect decode(file.replace("\n", "\r\n")) == decode(file)
}

expect decode("shopping list") fails Malformed { line_number: 1 }
expect decode("# 2027-01-07\nsun\n# 2027-02-30\n") fails Malformed { line_number: 3 }

test "a save keeps the days that someone else wrote" {
  change = Change { date: january(7), before: "sun", after: "sunny" }
  expect merge([entry(7, "sun"), entry(8, "fog")], [change])
    == Saved { entries: [entry(7, "sunny"), entry(8, "fog")], clashes: [] }
}

test "a day that two people changed keeps both versions" {
  change = Change { date: january(7), before: "sun", after: "sunny" }
  expect merge([entry(7, "hail")], [change])
    == Saved { entries: [entry(7, "sunny\n[Written elsewhere: hail]")], clashes: [january(7)] }
}

test "a stray bracket in the other version doesn't let it out, or shut ours in" {
  change = Change { date: january(7), before: "", after: "sun" }
  expect merged("Rain] Four eggs", change) == "sun\n[[Written elsewhere: Rain] Four eggs]"
  expect merged("Rain [cold", change) == "sun\n[[Written elsewhere: Rain [cold]]]"
  expect merged("Rain [cold]", change) == "sun\n[Written elsewhere: Rain [cold]]"
}

test "a later version takes the place of one that it goes on from" {
  change = Change {
    date: january(7),
    before: "sun\n[Written elsewhere: hail]",
    after: "sunny\n[Written elsewhere: hail]",
  }

  expect merged("hail, fog\n[Written elsewhere: sun]", change)
    == "sunny\n[Written elsewhere: hail, fog]"
  expect merged("fog\n[Written elsewhere: sun]", change)
    == "sunny\n[Written elsewhere: hail]\n[Written elsewhere: fog]"
}

test "a version isn't taken for seen because ours has its letters" {
  expect merged("2 eggs", Change { date: january(7), before: "", after: "12 eggs" })
    == "12 eggs\n[Written elsewhere: 2 eggs]"
}

test "what's typed after the other version is on a line of its own" {
  change = Change { date: january(7), before: "sun", after: "sunny" }
  expect merged("Got 2\n[Written elsewhere: sun]3 eggs", change)
    == "sunny\n[Written elsewhere: Got 2\n3 eggs]"
}

type Scrap = open | close | eggs | news | line_break | any_text(Text)

fn written(scraps: [Scrap]) -> Text {
  scraps
    .map(scrap => match scrap {
      :open => Text("[")
      :close => "]"
      :eggs => " Four eggs. "
      :news => " Mabel died. "
      :line_break => "\n"
      :any_text(text) => text
    })
    .join("")
}

test "the other version is never counted" (ours: List<Scrap>, theirs: List<Scrap>) {
  after = written(ours)
  both = merged(written(theirs), Change { date: january(7), before: "", after })
  expect understood(both) == understood(after)

  // What's typed next reads as it would have, and so does a second clash.
  expect understood("{both}\nUsed 2") == understood("{after}\nUsed 2")
  expect understood(merged(both, Change { date: january(7), before: "", after: "3 eggs" })) == "+3"
}

test "versions that differ only in their last closing brackets are both kept" {
  (ours, theirs) = (each("Rain [[cold", "Rain [[cold]"), each("Rain [[cold]]", "Rain [[cold]]]"))
  expect merged(theirs, Change { date: january(7), before: "", after: ours }).contains(theirs)
}

type Version = List<Scrap>?

// What the file had for a day when this window opened it, what it has now, and what was typed.
data History { seen: Version, saved: Version, typed: Version }

// An entry with several versions may be taken apart at their brackets.
fn keeps_its_versions(kept: Str, entry: Str, erased: Str) -> Bool {
  pieces = entry.replace("Written elsewhere: ", "\n").replace("[", "\n").replace("]", "\n")
  entry.contains("[Written elsewhere: ")
    and pieces.split('\n')
      .all(piece => piece.is_blank() or kept.contains(piece) or erased.contains(piece))
}

test "a version in the middle of the file's entry is listed after the rest" {
  change = Change { date: january(7), before: "", after: "sun" }
  expect merged("Rain[Written elsewhere: snow]cold", change)
    == "sun\n[Written elsewhere: Rain\ncold]\n[Written elsewhere: snow]"
}

test "a save loses nothing that the keeper didn't see" (days: [History; 3]) {
  var entries = List<Entry>(), changes = List<Change>()
  for at, day in days {
    if (day.saved else day.seen) is some(text) { entries.push(entry(at + 1, written(text))) }
    if day.typed is some(text) {
      changes.push(Change {
        date: january(at + 1),
        before: written(day.seen else []),
        after: written(text),
      })
    }
  }

  file = decode(encode(merge(entries, changes).entries))
  for at, day in days {
    kept = file.first_where(each => each.date == january(at + 1))?.text else ""
    (seen, saved) = (written(day.seen else []), written(day.saved else day.seen else []))
    if day.typed is some(text) {
      expect written(text).is_blank()
        or kept.starts_with(written(text))
        or keeps_its_versions(kept, written(text), erased: "")
      expect saved.is_blank()
        or saved == seen
        or seen.contains("[Written elsewhere: {saved}]")
        or kept.contains(saved)
        or keeps_its_versions(kept, saved, erased: seen)
    } else {
      expect kept == if saved.is_blank() { "" } else { saved[..] }
    }
  }
}

type Window = Int where 0 <= it <= 2
type Spot = start | first_line_end | end
type Mark = plain | open | close | line_break

data Turn { window: Window, spot: Spot, mark: Mark }

test "however windows take turns, the day has each word and no version twice" (turns: List<Turn>) {
  var saved = "", shown = List.filled(3, Text(""))
  for at, turn in turns.first_items(16) {
    before = shown[turn.window]
    cursor = match turn.spot {
      :start => 0
      :first_line_end => before.find('\n') else before.size
      :end => before.size
    }

    typed = "<{at}>{["", "[", "]", "\n"][Int(turn.mark)]}"
    after = before[..cursor] + typed + before[cursor..]
    saved = merged(saved, Change { date: january(7), before, after })
    shown[turn.window] = saved

    // Each save makes one new version, and this one's isn't in brackets.
    expect saved.count("Written elsewhere") <= at
    for word in 0..=at { expect saved.contains("<{word}>") }
  }
}
