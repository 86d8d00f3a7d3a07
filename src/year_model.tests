// A plain model of a year's record, which is told about each day in turn. It goes by names, and
// shares no code with the program.
import big { Integer }
import time { Date }
import ./model { Model }

// The eggs of one of a day's events. `hens` has a line's title for each hen who could have laid
// them.
data Find { date: Date, count: Int, hens: List<Text>, is_credited: Bool }

pub data Row {
  title: Text,
  credited: Int,
  estimate: Int,
  days: Int,
  off: Int,
  // How many eggs she has a part of, by their date and how many hens shared them.
  eggs: Map<(Date, Int), Int>,
}

pub type YearModel {
  // Every bird so far, in order of joining.
  titles: List<Text> = [],
  days: Map<Text, Int> = Map(),
  off: Map<Text, Int> = Map(),
  finds: List<Find> = [],
  // The eggs that counts found, as a Row lists them.
  counted: Map<(Date, Int), Int> = Map(),
}

pub fn YearModel.new() -> YearModel { YearModel {} }

pub fn YearModel.add_day(edit self, date: Date, evening: Model) {
  @titles = evening.titles()
  laying = evening.possible_layers(none)
  for title in laying { @days.increment(title) }
  for title in evening.titles_today().filter(each => not laying.has(each)) { @off.increment(title) }
  if evening.found_today > 0 { @counted[(date, 0)] = evening.found_today }
  for egg in evening.eggs_today.filter(each => each.count > 0) {
    @finds.push(Find {
      date,
      count: egg.count,
      hens: evening.possible_layers(egg.color),
      is_credited: evening.layer(egg.color) is not "shared" | "unexplained",
    })
  }
}

fn Find.takers(self) -> List<Text> {
  if @hens.is_empty() { ["no hen fits"] } else { @hens }
}

pub fn YearModel.rows(self) -> List<Row> {
  if @counted.is_empty() { return @layers_rows() }
  estimate = @counted.values().sum()
  @layers_rows()
    + [Row { title: "found by counting", credited: 0, estimate, days: 0, off: 0, eggs: @counted }]
}

fn YearModel.layers_rows(self) -> List<Row> {
  titles = (@titles + ["unnamed hens", "no hen fits"]).filter(
    title => @days.has(title) or @off.has(title) or @finds.any(find => find.takers().has(title))
  )
  estimates = @estimates(titles)
  List.filled_by(titles.size, at => {
    title = titles[at]
    hers = @finds.filter(find => find.takers().has(title))
    var eggs = Map<(Date, Int), Int>()
    for find in hers {
      eggs.get_or_insert((find.date, find.hens.size), 0) += find.count
    }

    Row {
      title,
      credited: hers.filter(find => find.is_credited).sum(find => find.count),
      estimate: estimates[at],
      days: @days.get(title) else 0,
      off: @off.get(title) else 0,
      eggs,
    }
  })
}

fn YearModel.estimates(self, titles: [Text]) -> List<Int> {
  shares = titles.map(title => {
    var share = Fraction { top: Integer.from_int(0), bottom: Integer.from_int(1) }
    for find in @finds {
      share =
        share.plus(find.count * find.takers().count(each => each == title), find.takers().size)
    }

    share
  })

  floors = shares.map(share => share.floor())
  fractions = List.filled_by(titles.size, at => shares[at].plus(-floors[at], 1))
  left_over = @finds.sum(find => find.count) - floors.sum()
  List.filled_by(titles.size, at => {
    ahead = fractions[..at].count(other => other.compare(fractions[at]) >= 0)
      + fractions[at + 1..].count(other => other.compare(fractions[at]) > 0)
    floors[at] + if ahead < left_over { 1 } else { 0 }
  })
}

data Fraction { top: Integer, bottom: Integer }

fn Fraction.plus(self, top: Int, bottom: Int) -> Fraction {
  Fraction { top: @top.mul_int(bottom).add(@bottom.mul_int(top)), bottom: @bottom.mul_int(bottom) }
}

fn Fraction.floor(self) -> Int {
  @top.div_rem_floor(@bottom)?.quotient.to_int() else panic("it's a small number of eggs")
}

fn Fraction.compare(self, other: Fraction) -> Int {
  @top.mul(other.bottom).compare(other.top.mul(@bottom))
}
