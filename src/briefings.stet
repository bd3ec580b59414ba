// What only the player's delegation sees.
import ./ballots { Ballot }
import ./broadcast { columns }
import ./contests { Contest }
import ./deals { Deal }

pub const help: Str = """
  When your jury is called
    give COUNTRY POINTS    swap marks so that a country gets these: give c 12
    rank COUNTRY...        move countries to the top of your ballot: rank c e b
    announce               read out the ballot as it stands
  After a contest
    next                   go on to next year (so does an empty line)
  At any time
    look                   show where things stand
    season                 show the season so far
    help, quit

  Each jury gives 12, 10, 8, 6, 4, 2 and 1 points. Places in a contest earn
  10, 7, 5, 4, 3, 2, 1 and 0 crowns, and the most crowns wins the season.

  """

// Shows a draft ballot, and what announcing it would do.
pub fn draft(contest: Contest, ballot: Ballot) -> Text {
  var after = copy contest
  after.announce(ballot)
  rows = ballot.ranking().map(country => {
    note = after.deal_between(ballot.jury, country).map(deal => promise_note(after, deal)) else ""
    row: List<Text> = [
      "{ballot.points_for(country)}",
      country.title,
      "{after.total(country)}",
      note,
    ]
    row
  })

  columns("rlrl", ["Draft", "To", "Total then", "Your promise"], rows)
    + "You have {contest.total(ballot.jury).with_noun("point", "points")}.\n"
}

fn promise_note(contest: Contest, deal: Deal) -> Text {
  effect = match contest.outcome(deal) {
    :kept => "keeps"
    :payback => "payback: breaks"
    :betrayal => "BETRAYAL: breaks"
    :pending => panic("the draft has been announced")
  }

  their_half = match contest.points_given(deal.partner, deal.giver) {
    some(points) => "gave you {points} of {deal.gets}"
    none => "still owe you {deal.gets}"
  }

  "{effect} your {deal.gives}; they {their_half}"
}
