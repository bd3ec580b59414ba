// Checks the spec's rules against a game's printed text alone, and calls nothing of the program's.
import ./transcripts {
  OneWay, Ruling, Speech, last_table, lines_with, lists_debts, names, number, one_way_deals,
  ordinals, speech_of, speeches_in, turn_of, words_of, years_in,
}

// The announcements of each year so far.
type History = List<List<Speech>>

// Audits the text of a season that was played to its end.
pub fn check(transcript: Str, player: Str, year_count: Int) {
  expect too_wide(transcript) == []

  years = years_in(transcript)
  expect years.size == year_count
  var history: History = []
  var debts = List<Debt>()
  for year in years {
    speeches = speeches_in(year)
    expect speeches.map(speech => speech.jury) == last_table(year, "Buzz").map(row => row[1])
    expect last_table(year, "Buzz").map(row => row[0]) == ordinals
    expect lines_with(year, " jury: ").map(line => line[0]) == ordinals
    expect words_of(year)[..3].join(" ") == "{history.size + 1} of {year_count}"
    expect lines_with(year, " wins year ").all(line => number(line[3]) == history.size + 1)

    one_way = one_way_deals(year, player)
    check_green_room(year, speeches, player, history)
    check_apologies(year, player, history)
    check_own_deals(year, speeches, player, one_way)
    check_speeches(speeches, one_way)
    check_revenge(speeches, player, one_way)
    check_running_totals(year, speeches, player)
    check_still_to_speak(year, speeches, player)
    check_draft(year, speeches, player, one_way)
    check_scoreboard(last_table(year, "Scoreboard"), speeches)
    check_results(year, speeches)
    check_gossip(year, one_way)
    check_due(edit debts, year, one_way, is_last_year: history.size + 1 == year_count)
    check_debts(edit debts, year, player, one_way)

    history.push(speeches)
    check_season_table(last_table(year, "Crowns"), history)
    check_blocs(year.split_text("Promises kept").last() else panic("no results"), history)
  }

  expect debts.is_empty()
  check_last_lines(transcript, player, history)
}

// Returns the lines that wouldn't fit an 80-column terminal.
pub fn too_wide(text: Str) -> List<Text> {
  text.lines().filter(line => line.char_count() > 80).map(line => Text(line))
}

// ---- The green room

// `earlier` has the years before this one.
fn check_green_room(year: Str, speeches: [Speech], player: Str, earlier: History) {
  rows = last_table(year, "Trusts you")[..7]
  below_table = year.split_text("Trusts you").last() else panic("there's no green room")
  juries = speeches.map(speech => speech.jury)
  expect rows.map(row => row[0]) == juries.filter(jury => jury != player)
  before_player = juries[..turn_of(player, speeches)]
  for row in rows {
    rival = row[0]
    expect row[1] == if before_player.has(rival) { "before" } else { "after" }
    level = number(row[3].trim_suffix("%"))
    took_apology =
      speech_of(rival, speeches).took_apology and not below_table.contains("{rival} now trusts you")
    expect level == trust_in(player, rival, earlier, took_apology)
    expect number(row[4]) == verdict_count(rival, :kept, earlier)
    expect number(row[5]) == verdict_count(rival, :betrayal, earlier)

    // Whatever the amounts are, trust doesn't rise over a year in which the player betrayed anyone,
    // unless it then apologizes.
    if earlier.last() is some(last) and speech_of(player, last).count(:betrayal) > 0 {
      expect took_apology or level <= trust_before_last_show(player, rival, earlier)
    }

    // Those who were seen together do have a deal.
    for partner in row[6..] {
      expect partner != player and speech_of(rival, speeches).promise_to(partner) is not none
    }
  }
}

// Each apology is to a different victim of the year before, gives the right figure, and gains
// something.
fn check_apologies(year: Str, player: Str, earlier: History) {
  apologies = lines_with(year, " now trusts you ").map(line => (line[0], number(line[4])))
  expect Set.of(apologies.map(((rival, _)) => rival)).size == apologies.size
  for (rival, level) in apologies {
    expect earlier.last() is some(last) and speech_of(player, last).ruling_on(rival) == :betrayal
    expect level == trust_in(player, rival, earlier, took_apology: true)
    expect level > trust_in(player, rival, earlier, took_apology: false)
  }
}

// Works out a rival's trust in the player in the green room after these years, by the rules in
// NOTES.md.
fn trust_in(player: Str, rival: Str, history: [List<Speech>], took_apology: Bool) -> Int {
  last = history.last() else return 50
  before = trust_before_last_show(player, rival, history)
  own = speech_of(player, last)
  level = trust_after(before, own.ruling_on(rival), own.count(:betrayal))
  if not took_apology { return level }
  min(level + 20, trust_after(before, :kept, own.count(:betrayal) - 1))
}

fn trust_before_last_show(player: Str, rival: Str, history: [List<Speech>]) -> Int {
  last = history.size - 1
  trust_in(player, rival, history[..last], speech_of(rival, history[last]).took_apology)
}

fn trust_after(before: Int, ruling: Ruling?, betrayals: Int) -> Int {
  var level = before - 5 * betrayals
  if ruling == :betrayal { level -= 25 }
  if ruling == :payback { level -= 10 }
  if betrayals == 0 {
    if ruling == :kept { level += 12 }
    if ruling is none and level < 50 { level = min(level + 10, 50) }
  }

  level.clamp(0, 100)
}

// Both sides are held to the deals that the player was shown, and to no others.
fn check_own_deals(year: Str, speeches: [Speech], player: Str, one_way: [OneWay]) {
  for deal in one_way {
    expect speech_of(deal.giver, speeches).promise_to(deal.receiver) == deal.points
  }

  swaps = speech_of(player, speeches).verdicts
    .filter(verdict => not one_way.any(deal => deal.receiver == verdict.partner))

  held_to = swaps.map(verdict => {
    partner = verdict.partner
    gets = speech_of(partner, speeches).promise_to(player) else panic("{partner} promised nothing")
    "Deal with {partner} you give {verdict.promised} they give {gets}"
  })

  expect Set.of(lines_with(year, "Deal with ").map(line => line.join(" "))) == Set.of(held_to)
}

// ---- The show

fn check_speeches(speeches: [Speech], one_way: [OneWay]) {
  for turn, speech in speeches {
    expect speech.points.values().sorted() == [1, 2, 4, 6, 8, 10, 12]
    expect speech.points.keys().sorted() == names.filter(name => name != speech.jury)
    for verdict in speech.verdicts {
      (ruling, partner) = (verdict.ruling, verdict.partner)
      expect speech.points.get(partner) == verdict.given
      expect (ruling == :kept) == (verdict.given >= verdict.promised)

      // A loan or a favor has no other half, so its receiver isn't judged and there's no payback.
      theirs = speech_of(partner, speeches).ruling_on(speech.jury)
      if one_way.any(deal => deal.giver == speech.jury and deal.receiver == partner) {
        expect theirs is none and ruling != :payback
        continue
      }

      // The other half of a swap is judged too.
      expect theirs is not none
      was_cheated = turn_of(partner, speeches) < turn and theirs != :kept
      if ruling != :kept {
        expect ruling == if was_cheated { :payback } else { :betrayal }
      }
    }
  }
}

// A rival that speaks after the player has broken a loan or a favor to it gives the player 1.
fn check_revenge(speeches: [Speech], player: Str, one_way: [OneWay]) {
  turn = turn_of(player, speeches)
  for later in speeches[turn + 1..] {
    deal = one_way.first_where(each => each.receiver == later.jury) else continue
    if total_of(later.jury, [speeches[turn]]) < deal.points { expect later.points.get(player) == 1 }
  }
}

fn check_running_totals(year: Str, speeches: [Speech], player: Str) {
  reports = lines_with(year, "On top:")
  expect reports.size == 8
  for turn, report in reports {
    so_far = speeches[..=turn]
    leaders = report[2..8].chunks(2).map(pair => (pair[0], number(pair[1])))
    expect leaders.map(((_, total)) => total)
      == names.map(name => total_of(name, so_far)).sorted().reversed()[..3]
    expect leaders.all(((name, total)) => total == total_of(name, so_far))
    expect report[8..].join(" ")
      == "You are {ordinals[place_after(player, so_far) - 1]} on {total_of(player, so_far)}"
  }
}

// The tables that come before the draft show the deals of the juries still to speak, and no others.
fn check_still_to_speak(year: Str, speeches: [Speech], player: Str) {
  turn = turn_of(player, speeches)
  expected = speeches[turn + 1..].map(speech => {
    [speech.jury] + names.filter(name => name != player and speech.promise_to(name) is not none)
  })

  paragraphs = year.split_text("\n\n").list()
  for at, paragraph in paragraphs {
    if not paragraph.starts_with("Still to speak") { continue }
    rows = paragraph.lines()[1..].map(line => words_of(line).filter(word => word != "and"))
    expect rows == expected and not rows.is_empty()
    expect paragraphs[at + 1 + Int(lists_debts(paragraphs[at + 1]))].starts_with("Draft")
  }

  // By the first draft, every deal between two rivals has been shown, by a verdict or in a row.
  so_far = year.cut_text("\nDraft").0
  (heard, (_, table)) = (speeches_in(so_far), so_far.cut_text("Still to speak"))
  rows = (table else "").lines().map(line => words_of(line))
  for speech in speeches.filter(speech => speech.jury != player) {
    for partner in speech.verdicts.map(verdict => verdict.partner).filter(name => name != player) {
      expect heard.any(other => other.jury == speech.jury and other.promise_to(partner) is not none)
        or rows.any(row => row[0] == speech.jury and row.has(partner))
    }
  }
}

// The last draft that the player saw is what was announced, and it foretold the totals and
// verdicts.
fn check_draft(year: Str, speeches: [Speech], player: Str, one_way: [OneWay]) {
  turn = turn_of(player, speeches)
  (own, before) = (speeches[turn], speeches[..turn])
  rows = last_table(year, "Total then")
  expect rows[..7].map(row => number(row[0])) == [12, 10, 8, 6, 4, 2, 1]
  expect number(rows[7][2]) == total_of(player, before)
  for row in rows[..7] {
    name = row[1]
    expect own.points.get(name) == number(row[0])
    expect number(row[2]) == total_of(name, speeches[..=turn])
    expect row[3..].join(" ") == expected_note(own, speech_of(name, speeches), before, one_way)
  }
}

fn expected_note(own: Speech, theirs: Speech, before: [Speech], one_way: [OneWay]) -> Text {
  verdict = own.verdict_on(theirs.jury) else return ""
  gives = verdict.promised
  effect = match verdict.ruling {
    :kept => "keeps"
    :betrayal => "BETRAYAL: breaks"
    :payback => "payback: breaks"
  }

  if one_way.first_where(deal => deal.receiver == theirs.jury) is some(deal) {
    return "{effect} your {gives}; a {deal.kind}"
  }

  gets = theirs.promise_to(own.jury) else panic("{theirs.jury} promised nothing")
  if before.any(speech => speech.jury == theirs.jury) {
    "{effect} your {gives}; they gave you {total_of(own.jury, [theirs])} of {gets}"
  } else {
    "{effect} your {gives}; they still owe you {gets}"
  }
}

// ---- The results of a contest

fn check_scoreboard(rows: [List<Text>], speeches: [Speech]) {
  expect rows.map(row => -number(row[2])).is_sorted()
  expect rows.map(row => row[1]).sorted() == names
  for row in rows {
    expect row[0] == ordinals[place_after(row[1], speeches) - 1]
    expect number(row[2]) == total_of(row[1], speeches)
    expect row[3..] == speeches.map(speech => {
      points = speech.points.get(row[1]) else return "-"
      ruling = speech.ruling_on(row[1]) else return "{points}"
      if ruling == :kept { "{points}+" } else { "{points}!" }
    })
  }
}

fn check_results(year: Str, speeches: [Speech]) {
  expect lines_with(year, " wins year ").map(line => line[0])
    == names.filter(name => place_after(name, speeches) == 1)

  // The list of betrayals has just the promises that were called BROKEN, in the same order.
  var betrayals = List<Text>()
  for speech in speeches {
    for verdict in speech.verdicts.filter(verdict => verdict.ruling == :betrayal) {
      given = total_of(verdict.partner, [speech])
      betrayals.push("{speech.jury} promised {verdict.partner} {verdict.promised} gave {given}")
    }
  }

  listed = lines_with(year, " promised ").filter(line => names.has(line[0]))
  expect listed.map(line => line.join(" ")) == betrayals
  expect year.contains("No betrayals this year") == betrayals.is_empty()
}

// The press says which betrayals were of a loan or a favor.
fn check_gossip(year: Str, one_way: [OneWay]) {
  lines = year.lines().map(line => words_of(line))
  for at, line in lines {
    [cheat, "promised", victim, ..] = line else continue
    if not names.has(cheat) { continue }
    gossip = lines[at + 1].join(" ")
    match one_way.first_where(deal => deal.giver == cheat and deal.receiver == victim) {
      some(deal) => expect gossip.starts_with("It was a {deal.kind}")
      none => expect not gossip.starts_with("It was")
    }
  }
}

fn total_of(name: Str, speeches: [Speech]) -> Int {
  speeches.sum(speech => speech.points.get(name) else 0)
}

// Countries that are level share the higher place.
fn place_among(score: Int, scores: [Int]) -> Int {
  1 + (scores.sorted().reversed().find(score) else panic("nobody scored {score}"))
}

fn place_after(name: Str, speeches: [Speech]) -> Int {
  place_among(total_of(name, speeches), names.map(other => total_of(other, speeches)))
}

// ---- The books of favors

// A favor that hasn't fallen due.
data Debt { debtor: Text, lender: Text, points: Int, year: Int }

// Removes the debts that this year brings due, which must be just the favors among the deals.
fn check_due(edit debts: List<Debt>, year: Str, one_way: [OneWay], is_last_year: Bool) {
  strong = last_table(year, "Buzz").filter(row => row[row.size - 1].size >= 3).map(row => row[1])
  due = debts.filter(debt => is_last_year or strong.has(debt.lender))
  expect Set.of(one_way.filter(deal => deal.kind == "favor")) == Set.of(due.map(debt => {
    OneWay { kind: "favor", giver: debt.debtor, receiver: debt.lender, points: debt.points }
  }))

  debts.retain(debt => not due.has(debt))
  for loan in one_way.filter(deal => deal.kind == "loan") {
    pair = [loan.giver, loan.receiver]
    expect not is_last_year
      and not debts.any(debt => pair.has(debt.debtor) and pair.has(debt.lender))
  }
}

// Follows the debts through a year, and checks each place where they should or shouldn't be listed.
fn check_debts(edit debts: List<Debt>, year: Str, player: Str, one_way: [OneWay]) {
  var previous = "", listed = List<Text>()
  for paragraph in year.split_text("\n\n") {
    if lists_debts(paragraph) {
      listed.append(paragraph.lines().map(line => Text(line)))
      continue
    }

    should_list = previous.starts_with("Green room")
      or previous.contains("Promises kept")
      or (paragraph.starts_with("Draft") and not previous.starts_with(">"))
    expect listed == if should_list { debt_lines(debts, player) } else { [] }
    if paragraph.contains(" jury: ") {
      check_news(edit debts, paragraph, number(words_of(year)[0]), player, one_way)
    }

    previous = paragraph
    listed.clear()
  }
}

fn debt_lines(debts: [Debt], player: Str) -> List<Text> {
  debts
    .sorted_by(debt => if debt.debtor == player { debt.lender } else { debt.debtor })
    .map(debt => {
      who = if debt.debtor == player { "You owe {debt.lender}" } else { "{debt.debtor} owes you" }
      "{who} {debt.points}, from year {debt.year}."
    })
}

// Each debt that a jury earns or loses is reported under that verdict, and no other is.
fn check_news(edit debts: List<Debt>, paragraph: Str, year: Int, player: Str, one_way: [OneWay]) {
  speech = speeches_in(paragraph)[0]
  var expected = List<Text>()
  for verdict in speech.verdicts {
    (ruling, partner, points) = (verdict.ruling, verdict.partner, verdict.promised)
    expected.push("verdict")
    loan = OneWay { kind: "loan", giver: speech.jury, receiver: partner, points }
    if ruling == :kept and one_way.has(loan) {
      debts.push(Debt { debtor: partner, lender: speech.jury, points, year })
      expected.push("    {partner} now owes {speech.jury} {points}.")
    }

    at = debts.find_where(debt => debt.lender == speech.jury and debt.debtor == partner)
      else continue
    if ruling == :betrayal {
      expected.push("    {partner} no longer owes {speech.jury} {debts.remove(at).points}.")
    }
  }

  lines = paragraph.lines()
  expect lines[4..lines.size - 1].map(line => if line.contains(": promised ") {
    "verdict"
  } else {
    Text(line)
  }) == expected.map(line => line.replace(player, "{player} (you)"))
}

// ---- The season

fn check_season_table(rows: [List<Text>], history: History) {
  expect rows.map(row => row[1]).sorted() == names
  expect rows.map(row => -number(row[2])).is_sorted()
  for row in rows {
    name = row[1]
    expect row[0] == ordinals[season_place(name, history) - 1]
    expect row[2..].map(cell => number(cell)) == [
      crowns_of(name, history),
      history.count(speeches => place_after(name, speeches) == 1),
      verdict_count(name, :kept, history),
      verdict_count(name, :betrayal, history),
    ]
  }
}

fn crowns_of(name: Str, history: History) -> Int {
  history.sum(speeches => [10, 7, 5, 4, 3, 2, 1, 0][place_after(name, speeches) - 1])
}

fn season_place(name: Str, history: History) -> Int {
  place_among(crowns_of(name, history), names.map(other => crowns_of(other, history)))
}

fn verdict_count(name: Str, ruling: Ruling, history: History) -> Int {
  history.sum(speeches => speech_of(name, speeches).count(ruling))
}

fn check_blocs(report: Str, history: History) {
  expect report.contains("too early") == (history.size == 1)
  if history.size == 1 { return }

  recent = history.last_items(3)
  expect report.contains("over the last {recent.size} years")

  // Each member of a bloc, with all that its bloc's members gave one another.
  var placed = Map<Text, Int>()
  for line in lines_with(report.replace(",\n", ","), "points a vote") {
    members = line.filter(word => names.has(word))
    expect members.size >= 2 and not members.any(member => placed.has(member))
    expect line[0] == ["Duet", "Trio", "Chorus"][min(members.size - 2, 2)]
    for one in members {
      expect members.all(other => other == one or are_allies(one, other, recent))
    }

    traded = members.sum(jury => members.sum(receiver => points_over(recent, jury, receiver)))
    votes = members.size * (members.size - 1) * recent.size
    expect line.has((F64(traded) / F64(votes)).to_fixed(1))
    for member in members { placed[member] = traded }
  }

  // Of any two allies, one is in a bloc that's at least as strong as the two of them would be.
  for one in names {
    for other in names.filter(name => are_allies(one, name, recent)) {
      traded = points_over(recent, one, other) + points_over(recent, other, one)
      expect [one, other].any(ally => placed.get(ally) is some(strength) and strength >= traded)
    }
  }

  expect report.contains("No voting bloc") == placed.is_empty()
}

fn points_over(years: [List<Speech>], jury: Str, receiver: Str) -> Int {
  years.sum(speeches => speech_of(jury, speeches).points.get(receiver) else 0)
}

fn are_allies(one: Str, other: Str, recent: [List<Speech>]) -> Bool {
  points_over(recent, one, other) >= 8 * recent.size
    and points_over(recent, other, one) >= 8 * recent.size
}

fn check_last_lines(transcript: Str, player: Str, history: History) {
  [champions] = lines_with(transcript, "The season goes to ") else panic("it should be said once")
  [farewell] = lines_with(transcript, "You finish ") else panic("it should be said once")
  expect champions[4..].filter(word => word != "and")
    == names.filter(name => season_place(name, history) == 1)

  betrayals = verdict_count(player, :betrayal, history)
  expect farewell[..3].join(" ") == "You finish {ordinals[season_place(player, history) - 1]}"
  expect farewell[3..].join(" ")
    == if betrayals > 0 {
      "with {betrayals} {if betrayals == 1 { "betrayal" } else { "betrayals" }} to your name"
    } else if history.any(speeches => not speech_of(player, speeches).verdicts.is_empty()) {
      "with clean hands"
    } else {
      "and nobody ever had your word to test"
    }
}
