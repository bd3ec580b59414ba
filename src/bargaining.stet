// How a computer delegation judges a deal, and whom it approaches. It knows how many deals the
// others have made, but not their terms.
//
// It agrees to a swap if the points that it gets, times its belief that they'll be paid, are worth
// at least the points that it gives, times their price. Belief and price are both in hundredths of
// a point, like trust.
import ./countries { Country }
import ./deals { Deal, Swap, oversold_count, top_marks }
import ./seasons { Season }
import ./trust { Level }

// About what a song gets from a jury that has promised its top marks elsewhere.
const points_without_deal = 3

// Below this level of trust, a delegation won't be the first to pay.
const least_trust_for_credit = 25

// Below this level, it won't lend.
const least_trust_for_loan = 50

// The price of a point starts here.
const base_price = 44

// It rises for each star of the seller's own buzz, since a strong song needs a deal less.
const price_per_own_star = 3

// It falls by 1 for each step of this size in the seller's liking for the buyer's song.
const liking_per_discount = 4

// It falls for a partner's partner, which is how pairs grow into blocs.
const introduction_discount = 15

// It rises for a buyer who leads the season.
const leader_surcharge = 10

// Belief starts at the giver's trust in its partner, and rises if that partner has to pay first.
const belief_in_early_payer = 15

// It falls if the partner pays second in the last year, when a bad name costs nothing.
const doubt_in_last_year = 8

// It falls for each deal that the partner already has.
const doubt_per_partner_deal = 5

pub type Refusal = distrusted | sold_out | too_little

// All that a deal's giver weighs, apart from the terms and its trust in the partner.
data Position {
  pays_first: Bool,
  is_last_year: Bool,
  partner_deal_count: Int,
  price_per_point: Int,
  is_sold_out: Bool,
}

fn position_for(season: Season, deal: Deal) -> Position {
  contest = season.contest
  pays_first = contest.speaks_before(deal.giver, deal.partner)

  // A sly delegation will sell a mark twice, if it can collect from the second buyer first.
  allowance = Int(season.temperament_of(deal.giver) == :sly and not pays_first)
  Position {
    pays_first,
    is_last_year: season.years_left() == 0,
    partner_deal_count: contest.deals_of(deal.partner).size,
    price_per_point: price_per_point(season, deal.giver, deal.partner),
    is_sold_out: oversold_count(contest.deals_of(deal.giver) + [deal]) > allowance,
  }
}

fn price_per_point(season: Season, seller: Country, buyer: Country) -> Int {
  contest = season.contest
  is_introduced =
    contest.deals_of(seller).any(deal => contest.deal_between(deal.partner, buyer) is not none)
  leads = season.year > 1 and season.place_of(buyer) == 1
  base_price
    + price_per_own_star * season.lineup.song_of(seller).buzz
    - season.lineup.liking(seller, buyer) / liking_per_discount
    - introduction_discount * Int(is_introduced)
    + leader_surcharge * Int(leads)
}

// Returns what the giver expects to gain from a deal, which is negative for a bad one.
fn gain(deal: Swap, position: Position, trust: Level) -> Int {
  timing = if not position.pays_first {
    belief_in_early_payer
  } else if position.is_last_year {
    -doubt_in_last_year
  } else {
    0
  }

  belief = trust + timing - doubt_per_partner_deal * position.partner_deal_count
  (deal.gets - points_without_deal) * belief
    - (deal.gives - points_without_deal) * position.price_per_point
}

fn objection(deal: Swap, position: Position, trust: Level) -> Refusal? {
  if position.pays_first and trust < least_trust_for_credit { return :distrusted }
  if position.is_sold_out { return :sold_out }
  if gain(deal, position, trust) < 0 { :too_little } else { none }
}

// Losing trust never wins you a deal that you'd otherwise have been refused.
pub proof fn distrust_opens_no_doors(deal: Swap, position: Position, less: Level, more: Level) {
  require less <= more

  claim if objection(deal, position, less) is none { objection(deal, position, more) is none }
}

// The same for two whole seasons. The only trust that's weighed is the giver's in its partner, as
// all other trust is free to differ.
pub proof fn only_the_givers_trust_counts(wary: Season, trusting: Season, deal: Swap) {
  require wary.is_alike_but_for_trust(trusting)
  require wary.trust.level(deal.giver, deal.partner)
    <= trusting.trust.level(deal.giver, deal.partner)

  claim if refusal(wary, deal) returns none and refusal(trusting, deal) returns answer {
    answer is none
  }
}

// Returns why the deal's giver would turn it down, or none if it would agree.
pub fn refusal(season: Season, deal: Swap) -> Refusal? {
  // It refuses for want of trust just when it would pay first, and trusts the partner under 25.
  claim (result == :distrusted)
    == (season.contest.speaks_before(deal.giver, deal.partner)
      and season.trust.level(deal.giver, deal.partner) < 25)

  // It agrees to promise more than it owns only if it's sly and collects first, and by one at most.
  claim if result is none {
    excess = oversold_count(season.contest.deals_of(deal.giver) + [deal])
    excess <= 0
      or (excess == 1
        and season.temperament_of(deal.giver) == :sly
        and season.contest.speaks_before(deal.partner, deal.giver))
  }

  objection(deal, position_for(season, deal), season.trust.level(deal.giver, deal.partner))
}

// Returns why a rival would turn down a loan, or none if it would agree. The rival is the loan's
// giver, and is the borrower if it promises nothing. Points only go to the stronger song.
pub fn loan_refusal(season: Season, loan: Deal) -> Refusal? {
  // It borrows just when its song is the stronger.
  claim if loan.gives == 0 {
    result == if has_more_buzz(season, loan.giver, loan.partner) { none } else { :too_little }
  }

  // It lends just when it trusts the borrower, has the mark to spare, and has the weaker song.
  claim if loan.gives > 0 {
    (result is none)
      == (season.trust.level(loan.giver, loan.partner) >= 50
        and oversold_count(season.contest.deals_of(loan.giver) + [loan]) <= 0
        and has_more_buzz(season, loan.partner, loan.giver))
  }

  claim (result == :distrusted)
    == (loan.gives > 0 and season.trust.level(loan.giver, loan.partner) < 50)

  own_buzz = season.lineup.song_of(loan.giver).buzz
  their_buzz = season.lineup.song_of(loan.partner).buzz
  if not loan.has_promise() {
    return if own_buzz > their_buzz { none } else { :too_little }
  }

  if season.trust.level(loan.giver, loan.partner) < least_trust_for_loan { return :distrusted }
  if oversold_count(season.contest.deals_of(loan.giver) + [loan]) > 0 { return :sold_out }
  if own_buzz < their_buzz { none } else { :too_little }
}

spec fn has_more_buzz(season: Season, one: Country, other: Country) -> Bool {
  season.lineup.song_of(one).buzz > season.lineup.song_of(other).buzz
}

fn worth(season: Season, deal: Swap) -> Int {
  // A deal is ranked by the same measure that it's refused by.
  claim if refusal(season, deal) is none { result >= 0 }
  claim if refusal(season, deal) == :too_little { result < 0 }

  gain(deal, position_for(season, deal), season.trust.level(deal.giver, deal.partner))
}

// Lists all the terms that a rival would agree to with this partner.
fn acceptable_deals(season: Season, giver: Country, partner: Country) -> List<Deal> {
  claim every deal in result {
    deal.giver == giver and deal.partner == partner and deal.kind == :swap
  }

  claim every deal in result { refusal(season, deal) is none }

  top_marks
    .flat_map(gives => top_marks.map(gets => Deal { giver, partner, gives, gets }))
    .filter(deal => refusal(season, deal) is none)
}

// Returns the terms nearest to a refused deal that its giver would agree to.
pub fn counteroffer(season: Season, refused: Swap) -> Deal? {
  claim if result is some(deal) {
    deal.giver == refused.giver
      and deal.partner == refused.partner
      and deal.kind == :swap
      and refusal(season, deal) is none
  }

  try acceptable_deals(season, refused.giver, refused.partner).min_by(deal => {
    ((deal.gives - refused.gives).abs() + (deal.gets - refused.gets).abs(), -deal.gives)
  })
}

// Returns the terms that are best for whichever side gains less, if there are any that suit both.
fn fair_deal(season: Season, rival: Country, partner: Country) -> Deal? {
  claim if result is some(deal) { deal.giver == rival and deal.partner == partner }
  claim if result is some(deal) { deal.kind == :swap and refusal(season, deal) is none }

  if season.contest.deal_between(rival, partner) is not none { return none }
  try acceptable_deals(season, rival, partner)
    .filter(deal => refusal(season, deal.flipped()) is none)
    .max_by(deal => min(worth(season, deal), worth(season, deal.flipped())))
}

fn best_approach(season: Season, rival: Country, partners: [Country]) -> Deal? {
  claim if result is some(deal) { deal.giver == rival and partners.has(deal.partner) }
  claim if result is some(deal) { deal.kind == :swap and refusal(season, deal) is none }

  try partners
    .filter(partner => partner != rival)
    .filter_map(partner => fair_deal(season, rival, partner))
    .max_by(deal => worth(season, deal))
}

// Has each rival seek a first partner. Returns the offers of those that chose the player, with the
// player as the giver. They make no other deal until `finish_dealing`, so the offers stay good.
pub fn open_dealing(edit season: Season, player: Country) -> List<Deal> {
  claim season.has_only_dealt_since(old season)
  claim season.contest.adds_no_deal_for(player, old season.contest)
  claim every offer in result { offer.giver == player and offer.kind == :swap }
  claim every offer in result {
    every deal in season.contest.deals { not deal.joins(player, offer.partner) }
  }

  // No offer comes from a rival that would pay first, and trusts the player under 25.
  claim every offer in result {
    not season.contest.speaks_before(offer.partner, player)
      or season.trust.level(offer.partner, player) >= 25
  }

  claim every at, offer in result {
    every earlier in result[..at] { earlier.partner != offer.partner }
  }

  var offers = List<Deal>(), unattached = copy Country.all[..]
  for rival in copy season.contest.order {
    invariant every offer in offers { not unattached.has(offer.partner) }

    if rival == player or not unattached.has(rival) { continue }
    deal = best_approach(season, rival, unattached) else continue
    unattached.retain(
      country => country == player or (country != rival and country != deal.partner)
    )
    if deal.partner == player { offers.push(deal.flipped()) } else { season.agree(deal) }
  }

  offers
}

// Has each rival try for one more deal, with anyone but the player.
pub fn finish_dealing(edit season: Season, player: Country) {
  claim season.has_only_dealt_since(old season)
  claim season.contest.adds_no_deal_for(player, old season.contest)

  for rival in copy season.contest.order {
    if rival == player { continue }
    if best_approach(season, rival, player.others()) is some(deal) { season.agree(deal) }
  }
}
