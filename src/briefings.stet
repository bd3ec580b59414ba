// What only the player's delegation sees.
import ./ballots { Ballot }
import ./bargaining { Refusal }
import ./broadcast { columns, label, name_list }
import ./contests { Contest }
import ./countries { Country }
import ./deals { Deal, oversold_count }
import ./green_room { Answer, GreenRoom }
import ./seasons { Season }

const introduction: Str = """
  Trade promises of 8, 10 or 12 points in the green room, and then decide what to
  honor when your jury is called. Juries speak in order, so the late ones see who
  paid before they pay. Everyone remembers a betrayal. Type 'help' at any time.

  """

pub const help: Str = """
  In the green room
    offer COUNTRY GIVE GET   spend a meeting on a deal: 'offer c 12 10' promises
                             Calmora at least 12, for at least 10 back
    lend COUNTRY POINTS      spend a meeting on a loan: 'lend c 12' promises
                             Calmora at least 12, for nothing back this year
    borrow COUNTRY POINTS    spend a meeting on asking for a loan: 'borrow c 12'
    apologize COUNTRY        spend a meeting on making up: 'apologize c'
    accept COUNTRY           take an offer that's on the table, which is free
    done                     start the show
  When your jury is called
    give COUNTRY POINTS      swap a mark over to a country: 'give c 12'
    rank COUNTRY...          move countries to the top: 'rank c e b'
    announce                 read out the draft as it stands
  While you watch
    next, or an empty line   go on to the next jury, or the next year
    skip                     hear every jury up to your own, or the results
  At any time
    look                     show where things stand
    season                   show the season so far
    help, quit

  Each jury gives 12, 10, 8, 6, 4, 2 and 1 points. Places in a contest earn
  10, 7, 5, 4, 3, 2, 1 and 0 crowns, and the most crowns wins the season.

  A loan is for 8, 10 or 12, goes only to a song with more buzz, and can't be made
  in the last year. If it's kept, its receiver owes a favor of the same points.
  That falls due as a promise in the first later year when the lender's song has
  three stars or more, or else in the last year. A lender that betrays its debtor
  before then loses the favor. Breaking a loan or a favor is always a betrayal.

  You can apologize once to each rival that you betrayed last year. Payback
  doesn't count. Its offer stays on the table, and its trust in you rises by 20,
  though never past what keeping your promise would have left.

  """

pub const farewell: Str = "Your delegation slips out by the stage door.\n"

pub fn welcome(seed: Int, player: Country) -> Text {
  "AND OUR TOP MARKS (seed {seed})\n\nYou lead {player.title}'s delegation.\n{introduction}"
}

pub fn dealing_prompt(season: Season, room: GreenRoom) -> Text {
  if room.meetings_left == 0 { return "\n> accept COUNTRY, or done\n" }
  meetings = room.meetings_left.with_noun("meeting", "meetings")
  if season.years_left() > 0 {
    "\n> offer COUNTRY GIVE GET, lend, borrow ({meetings} left), accept, or done\n"
  } else {
    "\n> offer COUNTRY GIVE GET ({meetings} left), accept COUNTRY, or done\n"
  }
}

pub fn listening_prompt(contest: Contest, player: Country) -> Text {
  match contest.next_jury() {
    some(jury) => "\n> Press Enter to call {label(jury, player)}, or skip\n"
    none => "\n> Press Enter for the results\n"
  }
}

pub const voting_prompt: Str = "\n> give COUNTRY POINTS, rank COUNTRY..., or announce\n"

pub fn interval_prompt(season: Season) -> Text { "\n> Press Enter for year {season.year + 1}\n" }

pub fn delegations(season: Season, player: Country) -> Text {
  contest = season.contest
  rows = contest.order.filter(country => country != player).map(rival => {
    record = season.record_of(rival)
    row: List<Text> = [
      rival.title,
      if contest.speaks_before(rival, player) { "before you" } else { "after you" },
      "{season.trust.level(rival, player)}%",
      "{record.kept}",
      "{record.betrayals}",
      name_list(seen_with(contest, rival, player)),
    ]
    row
  })

  columns("llrrrl", ["Green room", "Speaks", "Trusts you", "Kept", "Betrayed", "Seen with"], rows)
}

// Lists a rival's partners alphabetically, apart from the player.
fn seen_with(contest: Contest, rival: Country, player: Country) -> List<Country> {
  // No deal with another rival is hidden, and none is invented.
  claim every other: Country {
    result.has(other)
      == (other != player and any deal in contest.deals { deal.joins(rival, other) })
  }

  contest.deals_of(rival).map(deal => deal.partner).filter(partner => partner != player)
}

// Lists the favors that aren't due yet, and then an empty line. It's empty if there are none.
pub fn favors_owed(season: Season, player: Country) -> Text {
  var text = ""
  for rival in player.others() {
    favor = season.favors.first_where(each => each.joins(player, rival)) else continue
    debt = if favor.debtor == player { "You owe {rival.title}" } else { "{rival.title} owes you" }
    text += "{debt} {favor.points}, from year {favor.year}.\n"
  }

  if text.is_empty() { text } else { text + "\n" }
}

pub fn open_business(contest: Contest, room: GreenRoom, player: Country) -> Text {
  agreed = contest.deals_of(player)
  var text = ""
  for deal in agreed { text += "{deal.kind.title} {agreed_terms(deal)}\n" }
  for offer in room.offers { text += "Offer from {terms(offer)}\n" }
  if text.is_empty() { return "You have no deals, and no offers.\n" }

  excess = oversold_count(agreed)
  if excess > 0 {
    text += "You've sold more than you own, and must break {excess.with_noun("promise", "promises")}.\n"
  }

  text
}

fn agreed_terms(deal: Deal) -> Text {
  if deal.kind == :swap { return "with {terms(deal)}" }
  if deal.has_promise() {
    "to {deal.partner.title}: you give {deal.gives}."
  } else {
    "from {deal.partner.title}: they give {deal.gets}."
  }
}

fn terms(deal: Deal) -> Text {
  "{deal.partner.title}: you give {deal.gives}, they give {deal.gets}."
}

pub fn reply(rival: Country, answer: Answer) -> Text {
  words = match answer {
    :agreed => "We have a deal. We never spoke."
    :refused(reason) => "{excuse(reason)} No deal."
    :countered(reason, deal) => "{excuse(reason)} Say your {deal.gives} for our {deal.gets}?"
  }

  "{rival.title}: \"{words}\"\n"
}

table excuse(reason: Refusal) -> Str {
  :distrusted => "Pay you first? Not with your record."
  :sold_out   => "Those points are spoken for."
  :too_little => "That isn't worth our while."
}

// Gives the reply of a rival that has just taken an apology.
pub fn forgiveness(season: Season, rival: Country, player: Country) -> Text {
  "{rival.title}: \"Flowers? Well, it's a start.\"\n"
    + "{rival.title} now trusts you {season.trust.level(rival, player)}%.\n"
}

// Shows whom the juries after the player's have dealt with, or none if the player speaks last.
pub fn still_to_speak(contest: Contest, player: Country) -> Text? {
  rows = contest.juries_after(player).map(jury => {
    row: List<Text> = [jury.title, name_list(seen_with(contest, jury, player))]
    row
  })

  if rows.is_empty() { none } else { columns("", ["Still to speak", "Seen with"], rows) }
}

// Shows a draft ballot, and what announcing it would do.
pub fn draft(contest: Contest, ballot: Ballot) -> Text {
  var after = copy contest
  after.announce(ballot)
  rows = ballot.ranking().map(country => {
    note = after.promise_to(ballot.jury, country).map(deal => promise_note(after, deal)) else ""
    row: List<Text> = [
      "{ballot.points_for(country)}",
      country.title,
      "{after.total(country)}",
      note,
    ]
    row
  })

  columns("rlrl", ["Draft", "To", "Total then", "Your promise"], rows)
    + "You have {contest.total(ballot.jury).with_noun("point", "points")}.\n"
}

fn promise_note(contest: Contest, deal: Deal) -> Text {
  proved require deal.has_promise()

  effect = match contest.outcome(deal) {
    :kept => "keeps"
    :payback => "payback: breaks"
    :betrayal => "BETRAYAL: breaks"
    :pending => panic("the draft has been announced")
  }

  if deal.kind != :swap { return "{effect} your {deal.gives}; a {deal.kind.name}" }

  their_half = match contest.points_given(deal.partner, deal.giver) {
    some(points) => "gave you {points} of {deal.gets}"
    none => "still owe you {deal.gets}"
  }

  "{effect} your {deal.gives}; they {their_half}"
}
