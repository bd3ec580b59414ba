// Reads a game's printed text, for the audit. Like the audit, it calls nothing of the program's.

pub const names: [Text; 8] = [
  "Ardovia", "Brisland", "Calmora", "Drevnia", "Elvany", "Fjorden", "Galuria", "Halveth",
]

pub const ordinals: [Text; 8] = ["1st", "2nd", "3rd", "4th", "5th", "6th", "7th", "8th"]

const punctuation = ascii_set(",.:!\"%")

// Returns a line's words, without punctuation or "(you)".
pub fn words_of(line: Str) -> List<Text> {
  line.replace(" (you)", "").words().map(word => Text(word.trim_chars(punctuation)))
}

pub fn number(word: Str) -> Int { word.to_int() else panic("not a number: {word}") }

// Returns the words of each line that has this text in it.
pub fn lines_with(text: Str, part: Str) -> List<List<Text>> {
  text.lines().filter(line => line.contains(part)).map(line => words_of(line))
}

// Returns the rows of the last table that has this word in its header.
pub fn last_table(year: Str, header: Str) -> List<List<Text>> {
  lines = year.lines()
  at = lines.find_last_where(line => line.contains(header)) else panic("no table has {header}")
  lines[at + 1..].first_items(8)
    .map(line => line.replace(" (you)", "").words().map(word => Text(word)))
}

// Returns the text of each year, from its number on. `look` repeats a year's heading, so one year
// can come in several parts.
pub fn years_in(transcript: Str) -> List<Text> {
  parts = transcript.split_text("=== Year").list()[1..]
  parts.chunks_by(year => words_of(year)[0]).map(same_year => same_year.join(""))
}

pub fn lists_debts(paragraph: Str) -> Bool { paragraph.contains(", from year ") }

// How a promise was judged.
pub type Ruling = kept | payback | betrayal

// What's said of one promise, under a jury's points.
pub data Verdict { ruling: Ruling, partner: Text, promised: Int, given: Int }

// One announcement.
pub data Speech {
  jury: Text,
  points: Map<Text, Int> = Map(),
  verdicts: List<Verdict> = [],
  took_apology: Bool,  // from the player, in that year's green room
}

pub fn speeches_in(year: Str) -> List<Speech> {
  var speeches = List<Speech>()
  for paragraph in year.split_text("\n\n") {
    if not paragraph.contains(" jury: ") { continue }
    lines = paragraph.lines().filter(line => not line.starts_with(">")).map(line => words_of(line))
    jury = lines[0][2]
    var speech = Speech { jury, took_apology: year.contains("{jury} now trusts you") }
    for pair in lines[2].chunks(2) { speech.points[pair[0]] = number(pair[1]) }
    speech.points[lines[3][8]] = number(lines[3][4])
    speech.verdicts = lines[4..].filter_map(line => verdict_in(line))
    speeches.push(speech)
  }

  speeches
}

// Reads the words of a line such as "Kept: promised Elvany 10, gave 12."
fn verdict_in(line: [Text]) -> Verdict? {
  at = try line.find("promised")
  ruling: Ruling = match line[..at].join(" ") {
    "Kept" => :kept
    "Broken as payback" => :payback
    "BROKEN" => :betrayal
    else => panic("not a verdict: {line}")
  }

  Verdict {
    ruling,
    partner: line[at + 1],
    promised: number(line[at + 2]),
    given: number(line[at + 4]),
  }
}

// Returns none if the jury promised this partner nothing.
pub fn Speech.verdict_on(self, partner: Str) -> Verdict? {
  try @verdicts.first_where(verdict => verdict.partner == partner)
}

pub fn Speech.ruling_on(self, partner: Str) -> Ruling? { @verdict_on(partner)?.ruling }

pub fn Speech.promise_to(self, partner: Str) -> Int? { @verdict_on(partner)?.promised }

pub fn Speech.count(self, ruling: Ruling) -> Int {
  @verdicts.count(verdict => verdict.ruling == ruling)
}

// Returns a jury's place in the speaking order, from 0.
pub fn turn_of(name: Str, speeches: [Speech]) -> Int {
  speeches.find_where(speech => speech.jury == name) else panic("{name} never spoke")
}

pub fn speech_of(name: Str, speeches: [Speech]) -> read Speech { speeches[turn_of(name, speeches)] }

// A loan or a favor. `kind` is one of those two words.
pub data OneWay { kind: Text, giver: Text, receiver: Text, points: Int }

// Returns the loans and favors that the green room listed among the player's deals.
pub fn one_way_deals(year: Str, player: Str) -> List<OneWay> {
  var found = List<OneWay>()
  for line in year.lines().map(line => words_of(line)) {
    [kind, direction, rival, who, "give", points] = line else continue
    expect ["Loan", "Favor"].has(kind)
    expect ["to you", "from they"].has("{direction} {who}")
    (giver, receiver) = if direction == "to" { (player, rival[..]) } else { (rival[..], player) }
    found.push_unique(OneWay { kind: kind.lower_ascii(), giver, receiver, points: number(points) })
  }

  found
}
