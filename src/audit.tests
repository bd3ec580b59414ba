// Checks the spec's rules against a game's printed text alone, and calls nothing of the program's.

const names: [Text; 8] = [
  "Ardovia", "Brisland", "Calmora", "Drevnia", "Elvany", "Fjorden", "Galuria", "Halveth",
]

// One announcement. Each verdict has its heading, the partner and the points that were promised.
type Speech { jury: Text, points: Map<Text, Int> = Map(), verdicts: List<(Text, Text, Int)> = [] }

fn words_of(line: Str) -> List<Text> {
  line.replace(" (you)", "").words().map(word => Text(word.trim_chars(punctuation)))
}

const punctuation = ascii_set(",.:!\"%")

fn number(word: Str) -> Int { word.to_int() else panic("not a number: {word}") }

fn speeches_in(year: Str) -> List<Speech> {
  var speeches = List<Speech>()
  for paragraph in year.split_text("\n\n") {
    if not paragraph.contains(" jury: ") { continue }
    lines = paragraph.lines().filter(line => not line.starts_with(">")).map(line => words_of(line))
    var speech = Speech { jury: lines[0][2] }
    for pair in lines[2].chunks(2) { speech.points[pair[0]] = number(pair[1]) }
    speech.points[lines[3][8]] = number(lines[3][4])
    for line in lines[4..] {
      at = line.find("promised") else continue
      expect speech.points.get(line[at + 1]) == number(line[at + 4])
      speech.verdicts.push((line[..at].join(" "), line[at + 1], number(line[at + 2])))
    }

    speeches.push(speech)
  }

  speeches
}

// Returns the rows of the last table that has this word in its header.
fn last_table(year: Str, header: Str) -> List<List<Text>> {
  lines = year.lines()
  at = lines.find_last_where(line => line.contains(header)) else panic("no table has {header}")
  lines[at + 1..].first_items(8)
    .map(line => line.replace(" (you)", "").words().map(word => Text(word)))
}

fn check_speeches(speeches: [Speech]) {
  for turn, speech in speeches {
    expect speech.points.values().sorted() == [1, 2, 4, 6, 8, 10, 12]
    expect speech.points.keys().sorted() == names.filter(name => name != speech.jury)
    for (heading, partner, promised) in speech.verdicts {
      expect (heading == "Kept")
        == (speech.points.get(partner) is some(given) and given >= promised)

      // The other half of the deal is judged too.
      their_turn = speeches.find_where(other => other.jury == partner) else panic("no such jury")
      (theirs, _, _) = speeches[their_turn].verdicts.first_where(
        verdict => verdict.1 == speech.jury
      ) else panic("{partner}'s promise wasn't judged")
      was_cheated = their_turn < turn and theirs != "Kept"
      if heading != "Kept" {
        expect heading == if was_cheated { "Broken as payback" } else { "BROKEN" }
      }
    }
  }
}

fn check_scoreboard(rows: [List<Text>], speeches: [Speech]) {
  expect rows.map(row => -number(row[2])).is_sorted()
  for row in rows {
    expect number(row[2]) == speeches.sum(speech => speech.points.get(row[1]) else 0)
    expect row[3..] == speeches.map(speech => {
      points = speech.points.get(row[1]) else return "-"
      verdict = speech.verdicts.first_where(each => each.1 == row[1]) else return "{points}"
      if verdict.0 == "Kept" { "{points}+" } else { "{points}!" }
    })
  }
}

// Audits the text of a season that was played to its end.
pub fn check(transcript: Str, player: Str, year_count: Int) {
  years = transcript.split_text("=== Year")
    .list()
    .chunks_by(year => words_of(year)[0])
    .map(parts => parts.join(""))
  expect years.size == 1 + year_count
  var ceilings = Map<Text, Int>()  // the trust in the player before a betrayal last year
  for year in years[1..] {
    speeches = speeches_in(year)
    expect speeches.map(speech => speech.jury) == last_table(year, "Buzz").map(row => row[1])
    check_speeches(speeches)
    check_scoreboard(last_table(year, "Scoreboard"), speeches)

    // The player is held to the deals that it was shown, and to no others.
    own = speeches.first_where(speech => speech.jury == player) else panic("the player never spoke")
    shown = year.lines().filter(line => line.starts_with("Deal with")).map(line => words_of(line))
    expect Set.of(own.verdicts.map(verdict => (verdict.1, verdict.2)))
      == Set.of(shown.map(line => (line[2], number(line[5]))))

    levels =
      Map.of(last_table(year, "Trusts you")[..7], row => (row[0], number(row[3].trim_suffix("%"))))
    for rival, ceiling in ceilings { expect levels.get(rival) is some(level) and level <= ceiling }
    ceilings = if own.verdicts.any(verdict => verdict.0 == "BROKEN") { levels } else { Map() }
  }
}
