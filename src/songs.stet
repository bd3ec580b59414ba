// A year's songs. Everyone knows a song's buzz, but each jury's own taste is private.
import random { Rng }
import ./countries { Country, country_count }

pub type Buzz = Int where 1 <= it <= 5

pub data Song { title: Text, style: Text, buzz: Buzz }

pub type Lineup { songs: List<Song>, quirks: [[Int; country_count]; country_count] }

const title_starts: [Text; 16] = [
  "Dancing on", "Goodbye to", "Fire in", "Married to", "Don't Touch", "Boom Boom,", "Tears for",
  "Fly Me to", "Hello Again,", "Shine Like", "Ding Dong,", "Lost in", "Waltz of", "Never Trust",
  "La La La,", "Stronger Than",
]

const title_ends: [Text; 16] = [
  "the Moon", "My Tractor", "the Ferry", "Tomorrow", "the Glacier", "the Lighthouse", "the Disco",
  "My Heart", "the Wolves", "Tuesday", "the Volcano", "Love", "the Border", "My Accordion",
  "the Storm", "the Herring",
]

const styles: [Text; 16] = [
  "power ballad",
  "turbo folk",
  "disco with bagpipes",
  "sea shanty",
  "monster rock",
  "yodel rap",
  "six grandmothers",
  "man in a wheel",
  "opera on stilts",
  "sad cowboy techno",
  "twins, one drum",
  "burning piano",
  "synth polka",
  "wind machine solo",
  "puppet duet",
  "four key changes",
]

// Every year has one favorite and one no-hoper.
const buzz_deck: [Buzz; country_count] = [5, 4, 4, 3, 3, 2, 2, 1]

const liking_per_buzz = 8
const max_quirk = 30

pub fn Lineup.draw(edit rng: Rng) -> Lineup {
  starts = rng.sample(title_starts, country_count)
  ends = rng.sample(title_ends, country_count)
  acts = rng.sample(styles, country_count)
  buzzes = rng.sample(buzz_deck, country_count)
  songs = List.filled_by(country_count, at => {
    Song { title: "{starts[at]} {ends[at]}", style: acts[at], buzz: buzzes[at] }
  })

  var quirks = [[0; country_count]; country_count]
  for edit row in quirks {
    for edit quirk in row { quirk = rng.between(0, max_quirk) }
  }

  Lineup { songs, quirks }
}

pub fn Lineup.song_of(self, country: Country) -> read Song { @songs[Int(country)] }

// Says how much a jury likes a country's song, with no politics in it.
pub fn Lineup.liking(self, jury: Country, singer: Country) -> Int {
  liking_per_buzz * @song_of(singer).buzz + @quirks[Int(jury)][Int(singer)]
}

test "a year's songs all differ, and have one favorite" (seed: Int) {
  var rng = random.new(seed)
  lineup = Lineup.draw(edit rng)
  expect Set.of(lineup.songs.map(song => song.title)).size == country_count
  expect lineup.songs.count(song => song.buzz == 5) == 1
}

test "a jury's liking is 8 for each star of buzz, and up to 30 of its own taste" (seed: Int) {
  var rng = random.new(seed)
  lineup = Lineup.draw(edit rng)
  for singer in Country.all {
    tastes = Country.all.map(jury => lineup.liking(jury, singer) - 8 * lineup.song_of(singer).buzz)
    expect tastes.all(taste => 0 <= taste <= 30)
  }
}
