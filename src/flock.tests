import ./testing/diaries { january }

// Mabel and Hazel lay brown eggs, and Dot lays blue ones.
fn three_hens() -> Flock {
  var flock = Flock {}
  for (name, shell) in [("Mabel", Shell.brown), ("Hazel", Shell.brown), ("Dot", Shell.blue)] {
    flock.record(name, :lays(shell), january(1))
  }

  flock
}

test "an egg goes to the only hen who lays its color" {
  flock = three_hens()
  expect flock.credit(:blue, january(2)) == :hen(2)
  expect flock.credit(:brown, january(2)) == :shared
  expect flock.credit(none, january(2)) == :shared
  expect flock.credit(:white, january(2)) == :unexplained
  expect Flock {}.credit(none, january(2)) == :unexplained
}

test "a hen whose color isn't known could have laid anything" {
  var flock = three_hens()
  flock.record("Pip", :arrives, january(2))
  expect flock.credit(:blue, january(2)) == :shared
  expect flock.credit(:white, january(2)) == :hen(3)
}

test "a break lasts from the day it's written to the day she's laying again" {
  var flock = three_hens()
  flock.record("MABEL", :stops(:molting), january(2))
  expect flock.credit(:brown, january(each(2, 30))) == :hen(1)
  flock.record("Mabel", :is_laying, january(31))
  expect flock.credit(:brown, january(31)) == :shared
}

test "a hen who lays and then goes broody could have laid that day" {
  var flock = three_hens()
  flock.record("Mabel", :is_laying, january(2))
  flock.record("Mabel", :stops(:broody), january(2))
  expect flock.credit(:brown, january(2)) == :shared
  expect flock.credit(:brown, january(3)) == :hen(1)
}

test "a hen could have laid on the day she left, but not when that's mentioned again" {
  var flock = three_hens()
  flock.record("Mabel", :leaves, january(2))
  expect flock.credit(:brown, january(2)) == :shared
  flock.record("Mabel", :leaves, january(3))
  expect flock.credit(:brown, january(3)) == :hen(1)
}

test "a hen who comes back keeps her color, and a namesake doesn't inherit it" {
  var flock = three_hens()
  for name in ["Mabel", "Hazel"] { flock.record(name, :leaves, january(2)) }
  flock.record("Mabel", :returns, january(5))
  flock.record("Hazel", :arrives, january(5))
  expect flock.hens.map(hen => hen.shell) == [:brown, :brown, :blue, none]
  expect flock.hens.map(hen => hen.left_on) == [none, january(2), none, none]
  expect flock.find("hazel") == 3
}

test "an egg's layers are all who could have laid it, in order of joining" {
  var flock = three_hens()
  expect flock.layers(:brown, january(2)) == Layers { hens: [0, 1], unnamed: 0 }
  expect flock.layers(:white, january(2)) == Layers { hens: [], unnamed: 0 }
  flock.record("Mabel", :stops(:molting), january(2))
  flock.record("Dot", :leaves, january(2))
  expect flock.layers(none, january(2)).hens == [1, 2]
  expect flock.layers(none, january(3)).hens == [1]
}

test "unnamed hens are among the layers on the day they leave, and not after" {
  var flock = Flock {}
  flock.record_headcount(:arrive(5), january(1))
  flock.record_headcount(:leave(1), january(2))
  flock.record_headcount(:leave(2), january(2))
  expect flock.layers(:blue, january(2)).unnamed == 5
  expect flock.layers(:blue, january(3)).unnamed == 2
  flock.record_headcount(:leave(1), january(4))
  expect flock.layers(:blue, january(4)).unnamed == 2
}

test "a rooster is another kind while he molts, and a hen if he lays" {
  var flock = three_hens()
  for (news, kind) in [
    (News.comes_as(:rooster), Kind.rooster),
    (:stops(:molting), :rooster_on_other_break),
    (:ends_molt, :rooster),
    (:stops(:resting), :rooster),
    (:stops(:too_young), :rooster_on_other_break),
    (:is_laying, :hen),
  ] {
    flock.record("Rex", news, january(2))
    expect (news, flock.hens[3].kind()) == (news, kind)
  }
}

test "a later hen with an earlier one's name has a number" {
  var flock = three_hens()
  for name in ["Mabel", "MABEL"] {
    flock.record(name, :leaves, january(2))
    flock.record(name, :arrives, january(2))
  }

  expect flock.distinct_names() == ["Mabel", "Hazel", "Dot", "Mabel (2)", "MABEL (3)"]
}
