import ./helpers { january }

// Mabel and Hazel lay brown eggs, and Dot lays blue ones.
fn three_hens() -> Flock {
  var flock = Flock {}
  for (name, shell) in [("Mabel", Shell.brown), ("Hazel", Shell.brown), ("Dot", Shell.blue)] {
    flock.record(name, :lays(shell), january(1))
  }

  flock
}

test "an egg goes to the only hen who lays its color" {
  flock = three_hens()
  expect flock.credit(:blue, january(2)) == :hen(2)
  expect flock.credit(:brown, january(2)) == :shared
  expect flock.credit(none, january(2)) == :shared
  expect flock.credit(:white, january(2)) == :unexplained
  expect Flock {}.credit(none, january(2)) == :unexplained
}

test "a hen whose color isn't known could have laid anything" {
  var flock = three_hens()
  flock.record("Pip", :arrives, january(2))
  expect flock.credit(:blue, january(2)) == :shared
  expect flock.credit(:white, january(2)) == :hen(3)
}

test "a break lasts from the day it's written to the day she's laying again" {
  var flock = three_hens()
  flock.record("MABEL", :stops(:molting), january(2))
  expect flock.credit(:brown, january(each(2, 30))) == :hen(1)
  flock.record("Mabel", :is_laying, january(31))
  expect flock.credit(:brown, january(31)) == :shared
}

test "a hen who lays and then goes broody could have laid that day" {
  var flock = three_hens()
  flock.record("Mabel", :is_laying, january(2))
  flock.record("Mabel", :stops(:broody), january(2))
  expect flock.credit(:brown, january(2)) == :shared
  expect flock.credit(:brown, january(3)) == :hen(1)
}

test "a hen could have laid on the day she left, but not when that's mentioned again" {
  var flock = three_hens()
  flock.record("Mabel", :leaves, january(2))
  expect flock.credit(:brown, january(2)) == :shared
  flock.record("Mabel", :leaves, january(3))
  expect flock.credit(:brown, january(3)) == :hen(1)
}

test "a hen who comes back keeps her color, and a namesake doesn't inherit it" {
  var flock = three_hens()
  for name in ["Mabel", "Hazel"] { flock.record(name, :leaves, january(2)) }
  flock.record("Mabel", :returns, january(5))
  flock.record("Hazel", :arrives, january(5))
  expect flock.hens.map(hen => hen.shell) == [:brown, :brown, :blue, none]
  expect flock.hens.map(hen => hen.left_on) == [none, january(2), none, none]
  expect flock.find("hazel") == 3
}
