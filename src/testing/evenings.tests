// Writes an entry in a diary that has four hens, and gives the figures that the keeper would see.
import /src/diary { Diary, Entry }
import ./diaries { january }
import ./first_pages { four_hens_and_50_eggs }

pub data Evening {
  basket: Int,
  // The day's eggs of each color, and who is credited with them.
  laid: Text = "",
  // Each bird who isn't one of the first four, here and laying.
  flock: Text = "",
  has_yellow: Bool = false,
}

// `yesterday` is added to the first page.
pub fn evening(entry: Str, yesterday: Str = "") -> Evening {
  date = january(7)
  day = Diary.of([
    Entry { date: january(6), text: "{four_hens_and_50_eggs} {yesterday}" },
    Entry { date, text: entry },
  ]).day(date)

  laid = day.collected_by_shell().map((shell, count) => {
    layer = match day.flock.credit(shell, date) {
      :hen(at) => day.flock.hens[at].name
      :shared => "shared"
      :unexplained => "unexplained"
    }

    "{count} {shell?.name else "plain"} {layer}"
  })

  var changes = List<Text>()
  for at, hen in day.flock.hens {
    if at >= 4 { changes.push("{hen.name} joined") }
    if hen.left_on is not none { changes.push("{hen.name} left") }
    if hen.on_break is some(reason) { changes.push("{hen.name} {reason.label}") }
  }

  if day.flock.unnamed > 0 { changes.push("{day.flock.unnamed} unnamed") }
  Evening {
    basket: day.basket,
    laid: laid.sorted().join(", "),
    flock: changes.join(", "),
    has_yellow: day.mentions.any(mention => mention.fact is :doubt(_)),
  }
}

// Says whether Mabel still shares a brown egg the day after this news.
pub fn is_still_laying(news: Str) -> Bool {
  evening("A brown egg", yesterday: news) == Evening { basket: 51, laid: "1 brown shared" }
}

// Says whether this news leaves every hen here and laying, the day `after` some other.
pub fn is_back(news: Str, after: Str) -> Bool {
  evening("{news}. A brown egg", yesterday: after).flock == ""
}
