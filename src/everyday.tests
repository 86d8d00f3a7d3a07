// Writes everyday sentences in a diary, and checks the figures that the keeper would see.
import ./diary { Diary, Entry }
import ./helpers { january }

const first_page =
  "Mabel and Hazel lay brown eggs. Dot lays blue. Pearl lays white. Collected 50 eggs."

data Evening {
  basket: Int,
  // The day's eggs of each color, and who is credited with them.
  laid: Text = "",
  // Each bird who isn't one of the first four, here and laying.
  flock: Text = "",
  has_yellow: Bool = false,
}

// `yesterday` is added to the first page.
fn evening(entry: Str, yesterday: Str = "") -> Evening {
  date = january(7)
  day = Diary.of([
    Entry { date: january(6), text: "{first_page} {yesterday}" },
    Entry { date, text: entry },
  ]).day(date)

  laid = day.collected_by_shell().map((shell, count) => {
    layer = match day.flock.credit(shell, date) {
      :hen(at) => day.flock.hens[at].name
      :shared => "shared"
      :unexplained => "unexplained"
    }

    "{count} {shell?.name else "plain"} {layer}"
  })

  var changes = List<Text>()
  for at, hen in day.flock.hens {
    if at >= 4 { changes.push("{hen.name} joined") }
    if hen.left_on is not none { changes.push("{hen.name} left") }
    if hen.on_break is some(reason) { changes.push("{hen.name} {reason.label}") }
  }

  if day.flock.unnamed > 0 { changes.push("{day.flock.unnamed} unnamed") }
  Evening {
    basket: day.basket,
    laid: laid.sorted().join(", "),
    flock: changes.join(", "),
    has_yellow: day.mentions.any(mention => mention.fact is :doubt(_)),
  }
}

test "a total's colors may take several lines or sentences" {
  bullet = each("", "- ")
  expect evening("Four eggs today:\n{bullet}2 brown\n{bullet}1 blue\n{bullet}1 white")
    == Evening { basket: 54, laid: "1 blue Dot, 1 white Pearl, 2 brown shared" }
  expect evening("Four eggs. Two were brown. One was blue.")
    == Evening { basket: 54, laid: "1 blue Dot, 1 plain shared, 2 brown shared" }
  expect evening("Three eggs. Found a blue egg in the hedge.")
    == Evening { basket: 54, laid: "1 blue Dot, 3 plain shared" }
}
