// What the viewers see of a contest: the songs, each jury's points, the scoreboard, the
// scandals and the season's end.
import unicode
import unicode/wrapping
import ./ballots { Ballot, scale }
import ./blocs
import ./contests { Contest }
import ./countries { Country, country_count }
import ./deals { Deal, oversold_count }
import ./favors { Favor }
import ./seasons { Record, Season }
import ./temperaments { Temperament }

const ordinals: [Text; country_count] = ["1st", "2nd", "3rd", "4th", "5th", "6th", "7th", "8th"]

const greetings: [Text; 7] = [
  "Good evening! What a show!",
  "Hello? Can you hear me? Hello?",
  "First, let me sing you a little something.",
  "Thank you for a wonderful, wonderful night.",
  "You both look marvelous.",
  "It's raining here, but not in our hearts.",
  "Our jury judged the music, and only the music.",
]

fn ordinal(place: Int) -> Text { ordinals[place - 1] }

pub fn label(country: Country, player: Country) -> Text {
  if country == player { "{country.title} (you)" } else { country.title }
}

// Joins the names as in "Ardovia, Brisland and Calmora".
pub fn name_list(countries: [Country]) -> Text {
  titles = countries.map(country => country.title)
  if titles.size < 2 { return titles.join("") }
  "{titles[..titles.size - 1].join(", ")} and {titles[titles.size - 1]}"
}

// Breaks a sentence into lines that fit an 80-column terminal.
pub fn wrapped(sentence: Str) -> Text {
  wrapping.at_spaces(sentence, 80.0, word => F64(word.char_count())).join("\n")
}

// Lays out a table. `layout` has an l or an r for how each column is aligned.
pub fn columns(layout: Str, header: List<Text>, rows: [List<Text>]) -> Text {
  alignments: List<unicode.Align> =
    layout.bytes.map(side => if side == 'r' { :right } else { :left })
  unicode.format_table([header] + rows, alignments)
}

pub fn programme(season: Season, player: Country) -> Text {
  rows = season.contest.order.map(country => {
    song = season.lineup.song_of(country)
    turn = ordinal(season.contest.turn_of(country) + 1)
    row: List<Text> = [turn, label(country, player), song.title, song.style, "*".repeat(song.buzz)]
    row
  })

  "=== Year {season.year} of {season.years} ===\n\n"
    + columns("", ["Jury", "Country", "Song", "Act", "Buzz"], rows)
}

pub const lines_open: Str = "The songs are sung, and the lines are open to the juries.\n"

pub fn call_for_points(jury: Country) -> Text {
  "\"{jury.capital}, may we have your points, please?\"\n"
}

// Reports the ballot that was announced last. `owed_before` has the favors as they stood before it.
pub fn announcement(season: Season, owed_before: [Favor], player: Country) -> Text {
  contest = season.contest
  turn = contest.ballots.size
  ballot = contest.ballots[turn - 1]
  greeting = greetings[(season.year + Int(ballot.jury)) % greetings.size]
  lower_marks = scale[1..].reversed().map(mark => "{ballot.receiver_of(mark).title} {mark}")

  var text = "{ordinal(turn)} jury: {label(ballot.jury, player)}\n"
  text += "  \"This is {ballot.jury.capital} calling. {greeting}\"\n"
  text += "  {lower_marks.join(", ")}...\n"
  text += "  \"And our top marks, 12 points, go to {ballot.receiver_of(12).title}!\"\n"
  for deal in contest.promises_of(ballot.jury) {
    text += "  {verdict(contest, deal, player)}\n"
    text += favor_news(owed_before, season.favors, deal, player)
  }

  leaders = contest.standings()[..3].map(country => "{country.title} {contest.total(country)}")
  own = "You are {ordinal(contest.place_of(player))} on {contest.total(player)}."
  text + "  On top: {leaders.join(", ")}. {own}\n"
}

fn verdict(contest: Contest, deal: Deal, player: Country) -> Text {
  proved require deal.has_promise()

  heading = match contest.outcome(deal) {
    :kept => "Kept"
    :payback => "Broken, as payback"
    :betrayal => "BROKEN"
    :pending => panic("the jury has spoken")
  }

  "{heading}: {promised_and_given(contest, deal, player)}"
}

// Reports a favor that the giver has just earned or lost by its promise.
fn favor_news(before: [Favor], after: [Favor], deal: Deal, player: Country) -> Text {
  var text = ""
  for favor in before + after {
    if not favor.joins(deal.giver, deal.partner) or before.has(favor) == after.has(favor) {
      continue
    }

    change = if after.has(favor) { "now owes" } else { "no longer owes" }
    text += "    {label(favor.debtor, player)} {change} {label(favor.lender, player)} {favor.points}.\n"
  }

  text
}

fn promised_and_given(contest: Contest, deal: Deal, player: Country) -> Text {
  given = contest.points_given(deal.giver, deal.partner) else panic("the jury has spoken")
  "promised {label(deal.partner, player)} {deal.gives}, gave {given}."
}

// Shows who gave what so far, with a column for each jury that has spoken.
pub fn scoreboard(contest: Contest, player: Country) -> Text {
  var header: List<Text> = ["", "Scoreboard", "Total"]
  header.append(contest.ballots.map(ballot => "{ballot.jury.title[..3]} "))
  rows = contest.standings().map(country => {
    place = ordinal(contest.place_of(country))
    row: List<Text> = [place, label(country, player), "{contest.total(country)}"]
    row + contest.ballots.map(ballot => score_cell(contest, ballot, country))
  })

  grid = columns("ll" + "r".repeat(1 + contest.ballots.size), header, rows)
  grid.lines().map(line => "{line.trim_end()}\n").join("")
    + "(+ is a promise kept, and ! is a promise broken)\n"
}

fn score_cell(contest: Contest, ballot: Ballot, receiver: Country) -> Text {
  if receiver == ballot.jury { return "- " }
  points = ballot.points_for(receiver)
  deal = contest.promise_to(ballot.jury, receiver) else return "{points} "
  if contest.outcome(deal).is_broken { "{points}!" } else { "{points}+" }
}

pub fn winners(season: Season, player: Country) -> Text {
  var text = ""
  for country in Country.all.filter(country => season.contest.place_of(country) == 1) {
    song = season.lineup.song_of(country)
    text += "{label(country, player)} wins year {season.year} with \"{song.title}\"!\n"
  }

  text
}

// Lists a finished contest's betrayals, in the order that they happened.
pub fn betrayals(contest: Contest, player: Country) -> Text {
  var text = ""
  for deal in contest.order.flat_map(jury => contest.promises_of(jury)) {
    if contest.outcome(deal) != :betrayal { continue }
    text += "  {label(deal.giver, player)} {promised_and_given(contest, deal, player)}\n"
    text += "    {gossip(contest, deal)}\n"
  }

  if text.is_empty() {
    "No betrayals this year. The press is inconsolable.\n"
  } else {
    "Betrayals\n" + text
  }
}

fn gossip(contest: Contest, deal: Deal) -> Text {
  (cheat, victim) = (deal.giver.title, deal.partner.title)
  given = contest.points_given(deal.giver, deal.partner) else panic("the contest is over")
  var text = if deal.kind == :swap {
    other_half(contest, deal)
  } else {
    "It was a {deal.kind.name}."
  }

  lead = contest.total(deal.giver) - contest.total(deal.partner)
  if oversold_count(contest.deals_of(deal.giver)) > 0 {
    text += " {cheat} had sold more than it owned."
  } else if 0 < lead <= deal.gives - given {
    text += " {cheat} finished just {lead} ahead of {victim}."
  }

  text
}

// Says what the victim did with its own half of a swap.
fn other_half(contest: Contest, deal: Deal) -> Text {
  proved require deal.kind == :swap

  victim = deal.partner.title
  received = contest.points_given(deal.partner, deal.giver) else panic("the contest is over")
  match contest.outcome(deal.flipped()) {
    :kept if contest.speaks_before(deal.partner, deal.giver) =>
      "It had already pocketed {received}."
    :kept => "{victim} still paid up, with {received}."
    else => "{victim} hit back with {received}."
  }
}

pub fn season_table(season: Season, player: Country) -> Text {
  rows = season.standings().map(country => {
    record = season.record_of(country)
    row: List<Text> = [ordinal(season.place_of(country)), label(country, player)]
    row + [record.crowns, record.wins, record.kept, record.betrayals].map(count => "{count}")
  })

  columns("llrrrr", ["", "Season", "Crowns", "Wins", "Promises kept", "Betrayals"], rows)
}

pub fn voting_blocs(recent: [Contest], player: Country) -> Text {
  if recent.size < blocs.least_contests { return "It's too early to speak of voting blocs.\n" }
  found = blocs.find(recent)
  if found.is_empty() {
    return "No voting bloc has held over the last {recent.size} years.\n"
  }

  var text = "Voting blocs, over the last {recent.size} years\n"
  for bloc in found {
    size = bloc.members.size
    act = match size {
      2 => "Duet"
      3 => "Trio"
      else => "Chorus"
    }

    average = F64(bloc.points) / F64(size * (size - 1) * recent.size)
    names = bloc.members.map(member => label(member, player)).join(" + ")
    gap = if size > 3 { "\n    " } else { " " }  // A chorus's names fill the line.
    text += "  {act}: {names},{gap}trading {average.to_fixed(1)} points a vote\n"
  }

  text
}

// Ends the season, with the rivals' temperaments, the champions and the player's place.
pub fn finale(season: Season, player: Country) -> Text {
  var text = "The memoirs come out, and show who you were dealing with.\n"
  for temperament in Temperament.all {
    rivals = player.others().filter(rival => season.temperament_of(rival) == temperament)
    text += "  The {temperament.name}: {name_list(rivals)}\n"
  }

  champions = Country.all.filter(country => season.place_of(country) == 1)
  name = match season.record_of(player) {
    Record { betrayals: 0, kept: 0, paybacks: 0, .. } => "and nobody ever had your word to test"
    Record { betrayals: 0, .. } => "with clean hands"
    Record { betrayals, .. } => "with {betrayals.with_noun("betrayal", "betrayals")} to your name"
  }

  verdict = wrapped("The season goes to {name_list(champions)}.")
  text + "\n{verdict}\nYou finish {ordinal(season.place_of(player))}, {name}.\n"
}
