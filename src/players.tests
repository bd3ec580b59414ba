// Simple players, which type whole seasons into the game.
import ./ballots { Ballot }
import ./contests { Contest }
import ./countries { Country }
import ./deals { Deal, oversold_count, top_marks }
import ./game { Game }
import ./green_room { GreenRoom }
import ./scripts { Session }

// A greedy player oversells every year. An opportunist does so only in the last two years, and only
// if it speaks late. A banker lends and borrows, and oversells to those with whom it has a favor.
// A penitent is greedy, but first apologizes to its victims.
pub type Strategy = aloof | honest | greedy | opportunist | banker | penitent

pub fn country_for(seed: Int) -> Country { Country.all[seed.floor_mod(8)] }

// Plays a whole season, as the country for this seed.
pub fn play_season(seed: Int, years: Int, strategy: Strategy) -> Session {
  finish(scripts.play(seed, years, [], country_for(seed)), strategy)
}

// Plays on to the end of the season.
pub fn finish(take session: Session, strategy: Strategy) -> Session {
  while session.game.phase is not :over {
    line = next_line(session.game, strategy)
    session = session.then([line])
  }

  session
}

fn next_line(current: Game, strategy: Strategy) -> Text {
  match current.phase {
    :dealing(_) if strategy == :aloof => "done"
    :dealing(room) if strategy == :banker => bank(current, room)
    :dealing(room) if strategy == :penitent => repent(current, room)
    :dealing(room) => {
      has_chance =
        current.season.years_left() < 2 and current.season.contest.turn_of(current.player) >= 4
      haggle(current, room, strategy == :greedy or (strategy == :opportunist and has_chance))
    }
    :voting(ballot) => vote(current.season.contest, ballot)
    :listening | :interval | :over => "next"
  }
}

// Pays the partners who can still hit back before it pays the rest.
fn vote(contest: Contest, ballot: Ballot) -> Text {
  promises = contest.promises_of(ballot.jury)
  if oversold_count(promises) == 0 { return "announce" }
  leaders = promises
    .sorted_by(deal => (contest.speaks_before(deal.partner, deal.giver), -deal.gives))
    .map(deal => deal.partner)
  if ballot.ranking().starts_with(leaders) { return "announce" }
  "rank {leaders.map(country => country.name).join(" ")}"
}

// Takes the best offer that it can afford, or else asks the most trusting rival for an even swap.
fn haggle(current: Game, room: GreenRoom, oversells: Bool) -> Text {
  (season, giver) = (current.season, current.player)
  agreed = season.contest.deals_of(giver)
  offers = room.offers.filter(offer => oversells or oversold_count(agreed + [offer]) == 0)
  if offers.max_by(offer => offer.gets) is some(best) { return "accept {best.partner.name}" }
  if room.meetings_left == 0 { return "done" }

  rivals = giver.others()
    .filter(rival => not (agreed + room.offers).any(deal => deal.partner == rival))
    .sorted_by(rival => -season.trust.level(rival, giver))
  partner = rivals.first() else return "done"
  marks = top_marks.filter(gives => {
    oversells or oversold_count(agreed + [Deal { giver, partner, gives, gets: gives }]) == 0
  })

  mark = marks.max() else return "done"
  "offer {partner.name} {mark} {mark}"
}

// Spends each meeting on a rival that it has no deal with.
fn bank(current: Game, room: GreenRoom) -> Text {
  (season, player) = (current.season, current.player)
  if room.meetings_left == 0 or season.years_left() == 0 { return "done" }
  free = season.contest.order.filter(rival => {
    rival != player and season.contest.deal_between(player, rival) is none
  })

  if free.is_empty() { return "done" }
  rival = free[room.meetings_left % free.size]
  if season.has_favor_between(player, rival) { return "offer {rival.name} 12 8" }
  is_stronger = season.lineup.song_of(rival).buzz > season.lineup.song_of(player).buzz
  "{if is_stronger { "lend" } else { "borrow" }} {rival.name} {top_marks[room.meetings_left % 3]}"
}

fn repent(current: Game, room: GreenRoom) -> Text {
  (trust, player) = (current.season.trust, current.player)
  victims = player.others().filter(rival => trust.can_mend(rival, player))
  if room.meetings_left > 0 and victims.first() is some(victim) { return "apologize {victim.name}" }
  haggle(current, room, oversells: true)
}
