import ./testing/diaries { diary_of, june_diary, march_diary, new_year_diary }
import ./wording

fn year_of(diary: Diary, year: Year) -> Record { of_year(diary, year) else panic("it has entries") }

// Gives each line's credited eggs, estimate, days, days off and tenths of an egg a week.
fn Record.rows(self) -> List<Text> {
  @lines.map(line => {
    rate = if line.tenths_a_week() is some(tenths) { "{tenths}" } else { "-" }
    "{wording.owner_title(line.owner, @names)}: {line.credited} {line.estimate} {line.days} {line.off} {rate}"
  })
}

fn Record.estimates(self) -> List<Int> { @lines.map(line => line.estimate) }

fn only_entry(text: Str) -> Record { year_of(diary_of([("2026-05-01", text)]), 2026) }

test "a year has the basket's figures, and a line for each hen" {
  record = year_of(march_diary(), 2026)
  expect (record.opening_basket, record.closing_basket) == (0, 7)
  expect (record.collected, record.used, record.given) == (9, 0, 2)
  expect record.collected_by_month == [0, 0, 9, 0, 0, 0, 0, 0, 0, 0, 0, 0]
  expect record.rows()
    == ["Mabel: 0 3 5 5 42", "Hazel: 1 3 10 0 21", "Dot: 1 2 10 0 14", "no hen fits: 0 1 0 0 -"]
}

test "a line has the eggs that it takes a part of" {
  behind = year_of(march_diary(), 2026).clutches_behind(:hen(0))
  expect behind.map(each => (each.source.day.entry.date.day, each.source.count, each.origin)) == [
    (1, 2, :laid(Laying { shell: :brown, credit: :shared, hen_count: 2 })),
    (2, 3, :laid(Laying { shell: none, credit: :shared, hen_count: 3 })),
    (10, 1, :laid(Laying { shell: :brown, credit: :shared, hen_count: 2 })),
  ]
}

test "each unnamed hen takes a part, and a hen's parts from before she was named stay theirs" {
  expect year_of(june_diary(), 2026).rows()
    == ["Dot: 0 4 4 0 70", "Pip: 1 3 3 0 70", "unnamed hens: 0 7 4 0 123"]
}

test "a namesake has her own line, and a rooster has none" {
  record = year_of(new_year_diary(), 2026)
  expect (record.opening_basket, record.closing_basket) == (2, 5)
  expect record.rows() == ["Mabel: 1 1 2 0 35", "Dot: 0 0 0 5 -", "Mabel (2): 2 2 2 0 70"]
  expect year_of(new_year_diary(), 2025).rows() == ["Mabel: 2 2 2 0 70", "Dot: 0 0 0 2 -"]
}

test "a bird has a line only in the years when he wasn't always a rooster" {
  diary = diary_of([
    ("2025-12-29", "Pip arrived."),
    ("2025-12-30", "Pip is a rooster."),
    ("2026-01-01", "Snow."),
  ])
  expect year_of(diary, 2025).rows() == ["Pip: 0 0 1 2 0"] and year_of(diary, 2026).rows() == []
  expect only_entry("Pip laid an egg. Pip is a rooster.").rows() == ["Pip: 1 1 1 0 70"]
}

test "a rooster who molts has no line, but a bird who goes broody or lays has" {
  expect only_entry("Rex is a rooster. Rex is molting.").rows() == []
  expect only_entry("Rex is a rooster. Rex went broody.").rows() == ["Rex: 0 0 0 1 -"]
  expect only_entry("Rex is a rooster. Rex is laying again. One egg.").rows() == ["Rex: 1 1 1 0 70"]
}

test "a rooster whose molt has ended has no line, and shares no eggs" {
  diary = diary_of([
    ("2026-03-01", "Dot lays blue. Bought a rooster named Rex."),
    ("2026-03-02", "Rex is molting."),
    ("2026-03-03", "Rex has finished molting. One blue egg."),
  ])
  expect year_of(diary, 2026).rows() == ["Dot: 1 1 3 0 23"]
}

test "a hen's days away count for nothing, and a chick's are off" {
  diary = diary_of([
    ("2026-05-01", "Dot lays blue. Got a chick named Pip."),
    ("2026-05-03", "Dot disappeared."),
    ("2026-05-09", "Dot came back."),
    ("2026-05-10", "Pip laid a white egg."),
  ])
  expect year_of(diary, 2026).rows() == ["Dot: 0 0 5 0 0", "Pip: 1 1 1 9 70"]
}

test "the whole year is added up before it's rounded" {
  diary = diary_of([
    ("2026-01-31", "Mabel and Hazel lay brown eggs. One brown egg."),
    ("2026-02-01", "One brown egg."),
  ])
  expect year_of(diary, 2026).estimates() == [1, 1]
  expect only_entry(
    "Dot lays blue. Mabel and Hazel lay brown eggs. Found an egg. Found a brown egg."
  ).estimates() == [0, 1, 1]
}

test "days with no entry count, from the first entry to the last" {
  diary = diary_of([("2024-01-01", "Dot lays blue. One blue egg."), ("2026-01-01", "Used an egg.")])
  expect [2024, 2025, 2026].map(year => year_of(diary, year).lines[0].days) == [366, 365, 1]
  quiet = year_of(diary, 2025)
  expect (quiet.opening_basket, quiet.closing_basket, quiet.used) == (1, 1, 0)
  expect year_of(diary, 2026).used == 1
}

test "a year outside the diary gives the nearest, and an empty diary has none" {
  expect year_of(new_year_diary(), each(0, 2024)).year == 2025
  expect year_of(new_year_diary(), each(2027, 9999)).year == 2026
  expect of_year(Diary.of([]), 2026) is none
  expect only_entry("Snow.").rows() == []
}

test "a day that lost no hens is credited as usual in the record" {
  expect only_entry("Dot lays blue. Lost no hens. Two blue eggs and a green.").rows()
    == ["Dot: 2 2 1 0 140", "no hen fits: 0 1 0 0 -"]
}
