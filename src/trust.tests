// Returns the trust of Brisland, Calmora and Drevnia in a jury that made promises to the first two.
fn after(level: Level, to_brisland: Outcome?, to_calmora: Outcome?) -> List<Int> {
  conduct: Conduct = [none, to_brisland, to_calmora, none, none, none, none, none]
  Country.all[1..4].map(holder => Int(revised(level, holder, conduct)))
}

expect after(50, :kept, none) == [62, 50, 50]
expect after(95, :kept, :kept) == [100, 100, 95]
expect after(50, :betrayal, none) == [20, 45, 45]
expect after(50, :betrayal, :betrayal) == [15, 15, 40]
expect after(5, :betrayal, none) == [0, 0, 0]

test "a promise that's kept beside a betrayal earns nothing" {
  expect after(50, :betrayal, :kept) == [20, 45, 45]
}

test "only the partner minds payback" { expect after(50, :payback, :kept) == [40, 62, 50] }

test "a year without betrayal mends a bad name, as far as neutral" {
  expect after(20, none, none) == [30, 30, 30]
  expect after(48, none, none) == [50, 50, 50]
}

test "a jury's conduct changes the trust in it, and not its trust in others" {
  var trust = Trust.new()
  trust.hear(:ardovia, [none, :betrayal, none, none, none, none, none, none])
  expect trust.level(:brisland, :ardovia) == 20
  expect trust.level(:ardovia, :brisland) == neutral
}

// Returns Brisland's grudge against a jury that made promises to it and to Calmora.
fn grudge_after(level: Level, to_brisland: Outcome?, to_calmora: Outcome?) -> Grudge {
  grudge_for(level, :brisland, [none, to_brisland, to_calmora, none, none, none, none, none])
}

test "only the victim of a betrayal holds a grudge" {
  expect grudge_after(50, :kept, :betrayal) == :unwronged
  expect grudge_after(50, :payback, :betrayal) == :unwronged
  expect grudge_after(50, none, :betrayal) == :unwronged
}

test "an apology wins back 20, even past neutral" {
  expect grudge_after(50, :betrayal, none) == :held(40)
  expect grudge_after(100, :betrayal, none) == :held(90)
  expect grudge_after(8, :betrayal, none) == :held(20)
  expect grudge_after(25, :betrayal, :betrayal) == :held(20)
}

test "an apology stops at the trust that keeping the promise would have left" {
  expect grudge_after(7, :betrayal, none) == :held(19)
  expect grudge_after(0, :betrayal, none) == :held(12)
  expect grudge_after(24, :betrayal, :betrayal) == :held(19)
  expect grudge_after(5, :betrayal, :betrayal) == :held(0)
}

test "a grudge lasts until it's forgiven, or that jury speaks again" {
  var trust = Trust.new()
  trust.hear(:ardovia, [none, :betrayal, :betrayal, none, none, none, none, none])
  trust.hear(:calmora, [none; country_count])
  trust.forgive(:brisland, :ardovia)
  rivals = Country.all[1..4]
  expect rivals.map(rival => trust.level(rival, :ardovia)) == [35, 15, 40]
  expect rivals.map(rival => trust.grudge(rival, :ardovia)) == [:forgiven, :held(35), :unwronged]

  trust.hear(:ardovia, [none; country_count])
  expect rivals.all(rival => trust.grudge(rival, :ardovia) == :unwronged)
}
