// The eight countries. Each has its own initial, so that one letter is enough to name it.

pub table Country | title: Str | capital: Str {
  ardovia         | "Ardovia"  | "Port Amsel"
  brisland        | "Brisland" | "Kettlewick"
  calmora         | "Calmora"  | "Santa Luma"
  drevnia         | "Drevnia"  | "Old Zorsk"
  elvany          | "Elvany"   | "Miravel"
  fjorden         | "Fjorden"  | "Ulvhavn"
  galuria         | "Galuria"  | "Montefiasco"
  halveth         | "Halveth"  | "Tarn"
}

pub const country_count = 8

// Finds the country whose name starts with this word, in any case.
pub fn find_country(word: Str) -> Country? {
  if word.is_empty() { return none }
  start = word.lower_ascii()
  try Country.all.first_where(country => country.name.starts_with(start))
}

pub Country is Shown {
  fn text(self) -> Text { @name }
}

// The command line names a country just as the player does in play.
pub Country is FromText {
  misfit = "has to be one of {Country.all.map(country => country.name).join(", ")}"

  fn read(text: Str) -> Country? { find_country(text) }
}

pub fn Country.others(self) -> List<Country> { Country.all.filter(other => other != self) }

test "a country is found by its initial or its name" {
  country = each(Country.all)
  expect find_country(country.title) == country
  expect find_country(country.name[..1]) == country
}

expect find_country("") is none
expect find_country("ardovian") is none
expect Country.all.size == country_count
