// The game as a conversation: a line goes in and some lines come out. It uses no ports.
import ./ballots { Ballot }
import ./bargaining
import ./briefings
import ./broadcast
import ./commands { Command, Mistake }
import ./countries { Country }
import ./deals { Deal, Promised, TopMark }
import ./green_room { GreenRoom }
import ./juries
import ./seasons { Season, Years }
import ./temperaments { Temperament }

// What the game is waiting for.
pub type Phase = dealing(GreenRoom) | listening | voting(Ballot) | interval | over

pub type Game {
  pub readonly player: Country,
  pub readonly season: Season,
  pub readonly phase: Phase,
}
  // The offers on the table are to the player, from rivals that have no deal with it yet.
  claim if @phase is :dealing(room) { room.is_for(@player) and room.is_open_in(@season.contest) }
  // The green room closes before any jury speaks.
  claim if @phase is :dealing(_) { @season.contest.ballots.is_empty() }
  // Rivals never apologize.
  claim every holder: Country, subject: Country {
    subject == @player or @season.trust.grudge(holder, subject) != :forgiven
  }
  // Rivals have no loans or favors among themselves.
  claim @season.contest.has_loans_only_with(@player)
  claim every favor in @season.favors { favor.debtor == @player or favor.lender == @player }
  // A rival that speaks after the player has broken a loan or a favor to it takes revenge, with 1.
  claim every turn, ballot in @season.contest.ballots {
    if @season.contest.calls_for_revenge(turn, @player, ballot.jury) {
      ballot.points_for(@player) == 1
    }
  }
  // The draft is the player's own, and the show is waiting for it.
  claim if @phase is :voting(draft) {
    draft.jury == @player and @season.contest.next_jury() == @player
  }
  claim every method { @player == old @player }

// Returns a new game, and its opening lines.
pub fn start(seed: Int, years: Years, player: Country) -> (Game, Text) {
  // The player starts with no deals, and nobody has spoken or formed an opinion.
  claim result.0.season.favors.is_empty()
  claim result.0.player == player and result.0.season.contest.ballots.is_empty()
  claim every deal in result.0.season.contest.deals {
    deal.giver != player and deal.partner != player
  }

  claim every holder: Country, subject: Country {
    result.0.season.trust.level(holder, subject) == 50
  }

  // The player counts as loyal, and the rivals have the temperaments that the seed deals them.
  claim result.0.season.temperament_of(player) == :loyal
  claim every rival: Country {
    rival == player
      or result.0.season.temperament_of(rival) == Season.new(seed, years).temperament_of(rival)
  }

  var game = Game.new(Season.new(seed, years), player)
  text = briefings.welcome(seed, player) + "\n" + game.open_year()
  (game, text + game.prompt())
}

// Returns a game in the interval before its first year, which `open_year` ends like any other. No
// rival has bargained yet, so the lemma below can compare two games without following that.
fn Game.new(season: Season, player: Country) -> Game {
  proved require season.is_untouched()

  // Rivals open with terms that a rival in the player's place would take. They picture a loyal one,
  // whatever the player was dealt.
  Game { player, season: season.with_temperament(player, :loyal), phase: :interval }
}

// Whichever temperament the player is dealt, it's the very same game, so nothing that follows can
// depend on it.
pub proof fn players_temperament_is_unused(season: Season, player: Country, dealt: Temperament) {
  require season.is_untouched()

  claim identical(
    Game.new(season.with_temperament(player, dealt), player),
    Game.new(season, player),
  )
}

pub fn Game.respond(edit self, line: Str) -> Text {
  // A line that can't be read, or can't be carried out, changes nothing.
  claim if commands.parse(line) fails { identical(self, old self) }
  claim if Game.perform failed _ { identical(self, old self) }

  // Any other line does just what its command does, so the claims of `perform` cover all of it.
  claim if commands.parse(line) returns command and after(old self, command) returns expected {
    identical(self, expected)
  }

  reply = @perform(commands.parse(line)) catch mistake { "{mistake.message}\n" }
  reply + @prompt()
}

// Returns the game as this command leaves it, for the claim of `respond`.
fn after(game: Game, command: Command) -> Game {
  var next = copy game
  _ = next.perform(command) catch _ { "" }
  next
}

fn Game.prompt(self) -> Text {
  match @phase {
    :dealing(room) => briefings.dealing_prompt(@season, room)
    :listening => briefings.listening_prompt(@season.contest, @player)
    :voting(_) => briefings.voting_prompt
    :interval => briefings.interval_prompt(@season)
    :over => ""
  }
}

fn Game.perform(edit self, command: Command) -> Text {
  // A line that's refused changes nothing, and nor does one that only asks.
  claim if fails or command is :look | :season | :help { identical(self, old self) }

  // Within a year, no deal is dropped and no points are taken back.
  claim if @season.year == old @season.year {
    @season.contest.deals.starts_with(old @season.contest.deals)
      and @season.contest.ballots.starts_with(old @season.contest.ballots)
  }

  // A new deal of the player's has the terms that it just proposed, or an offer that it just
  // accepted, or is a favor from the books that a new year has brought due.
  claim every deal in @season.contest.deals {
    (deal.giver != @player and deal.partner != @player)
      or (@season.year == old @season.year and (old @season.contest.deals).has(deal))
      or (deal.giver == @player and (old self).consents(command, deal))
      or (@season.year == old @season.year + 1
        and any favor in old @season.favors { favor.as_deal() == deal })
  }

  // While there's a meeting left, terms that are as good for a rival as its offer become a deal.
  claim if command is :offer(partner, gives, gets)
      and old @phase is :dealing(room)
      and room.meetings_left > 0
      and room.is_met_by(partner, gives, gets) {
    succeeds and @season.contest.deals.has(Deal { giver: @player, partner, gives, gets })
  }

  // The player's jury speaks only on `announce`, and then reads out the draft as it stands.
  claim command == :announce or @has_kept_silent_since(old self)
  claim if command == :announce {
    if old @phase is :voting(draft) {
      succeeds and @season.contest.ballots == old @season.contest.ballots + [draft]
    } else {
      fails
    }
  }

  // Only that or an apology changes the trust in the player, or the grudges against it.
  claim command is :announce | :apologize(_) or @has_same_reputation_as(old self)

  // An apology is taken just when it's allowed, and does nothing but mend that rival's trust.
  claim if command is :apologize(rival) {
    succeeds == (old self).may_apologize_to(rival)
      and (fails or @has_only_apologized_since(old self, rival))
  }

  // No meeting is wasted on an apology: one that's taken always raises that rival's trust.
  claim if command is :apologize(rival) and succeeds {
    @season.trust.level(rival, @player) > (old @season.trust).level(rival, @player)
  }

  // Making a deal changes nobody's trust.
  claim if command is :offer(_, _, _) | :lend(_, _) | :borrow(_, _) | :accept(_) {
    @season.trust == old @season.trust
  }

  match command {
    :offer(rival, gives, gets) => @talk_to(rival, :swap(gives, gets))
    :lend(rival, points) => @talk_to(rival, :loan(gives: points, gets: 0))
    :borrow(rival, points) => @talk_to(rival, :loan(gives: 0, gets: points))
    :accept(rival) => @talk_to(rival, :acceptance)
    :apologize(rival) => @talk_to(rival, :apology)
    :done if @phase is :dealing(_) => {
      bargaining.finish_dealing(edit @season, @player)
      broadcast.lines_open + "\n" + @call_next_jury()
    }
    :give(country, mark) => {
      var ballot = @draft_for([country])
      ballot.award(country, mark)
      @show_draft(ballot)
    }
    :rank(leaders) => {
      var ballot = @draft_for(leaders)
      ballot.put_first(leaders)
      @show_draft(ballot)
    }
    :announce => @announce(@draft_for([]))
    :next if @phase is :listening => @call_next_jury()
    :next if @phase is :interval => {
      @season.begin_next_year()
      @open_year()
    }
    :skip if @phase is :listening => {
      var pages = List<Text>()
      while @phase is :listening { pages.push(@call_next_jury()) }
      pages.join("\n")
    }
    :done | :next | :skip => fail Mistake.wrong_moment
    :look => @view()
    :season => @season_so_far()
    :help => briefings.help
    :quit => {
      @phase = :over
      briefings.farewell
    }
  }
}

spec fn Game.consents(self, command: Command, deal: Deal) -> Bool {
  terms = (deal.kind, deal.partner, Int(deal.gives), Int(deal.gets))
  match command {
    :offer(partner, gives, gets) => terms == (:swap, partner, gives, gets)
    :lend(partner, points) => terms == (:loan, partner, points, 0)
    :borrow(partner, points) => terms == (:loan, partner, 0, points)
    :accept(partner) => deal.kind == :swap
      and deal.partner == partner
      and @phase is :dealing(room)
      and room.offers.has(deal)
    else => false
  }
}

// Says that no points have been announced in the player's name.
spec fn Game.has_kept_silent_since(self, earlier: Game) -> Bool {
  every ballot in @season.contest.ballots {
    ballot.jury != @player
      or (@season.year == earlier.season.year and earlier.season.contest.ballots.has(ballot))
  }
}

spec fn Game.has_same_reputation_as(self, earlier: Game) -> Bool {
  every holder: Country {
    @season.trust.agrees_with(earlier.season.trust, holder, @player)
  }
}

// Says that the player has a meeting left, betrayed this rival last year, hasn't apologized, and
// would win some trust back.
spec fn Game.may_apologize_to(self, rival: Country) -> Bool {
  @phase is :dealing(room)
    and room.meetings_left > 0
    and @season.recent.last() is some(last_year)
    and last_year.has_betrayed(@player, rival)
    and @season.trust.grudge(rival, @player) != :forgiven
    and not @has_nothing_to_win_from(rival)
}

// A grudge holds the level of trust that an apology would bring. If the rival's trust is at that
// level already, an apology would gain nothing.
spec fn Game.has_nothing_to_win_from(self, rival: Country) -> Bool {
  @season.trust.grudge(rival, @player) == :held(@season.trust.level(rival, @player))
}

// Says that one meeting has been spent, that this rival has forgiven the player, and no more.
spec fn Game.has_only_apologized_since(self, earlier: Game, rival: Country) -> Bool {
  earlier.phase is :dealing(before)
    and @phase is :dealing(room)
    and room.meetings_left == before.meetings_left - 1
    and room.offers == before.offers
    and @season.is_alike_but_for_trust(earlier.season)
    and @season.trust.has_only_forgiven_since(earlier.season.trust, rival, @player)
}

// What the player can take to a rival in the green room.
type Business =
  | swap(gives: TopMark, gets: TopMark)
  | loan(gives: Promised, gets: Promised)
  | acceptance
  | apology

// Returns the rival's reply, and then the player's deals and offers as they now stand.
fn Game.talk_to(edit self, rival: Country, business: Business) -> Text {
  claim if fails { identical(self, old self) }
  claim if business == :apology {
    succeeds == (old self).may_apologize_to(rival)
      and (fails or @has_only_apologized_since(old self, rival))
  }

  :dealing(before) = @phase else fail Mistake.wrong_moment
  if rival == @player { fail Mistake.own_country }

  var room = before
  reply = match business {
    :swap(gives, gets) => {
      swap = Deal { giver: @player, partner: rival, gives, gets }
      briefings.reply(rival, room.propose(edit @season, swap))
    }
    :loan(gives, gets) => {
      loan = Deal { giver: @player, partner: rival, gives, gets, kind: :loan }
      briefings.reply(rival, room.propose_loan(edit @season, loan))
    }
    :acceptance => {
      room.accept(edit @season, rival)
      briefings.reply(rival, :agreed)
    }
    :apology => {
      room.apologize(edit @season, @player, rival)
      briefings.forgiveness(@season, rival, @player)
    }
  }

  @phase = :dealing(room)
  reply + "\n" + briefings.open_business(@season.contest, room, @player)
}

// Returns the player's draft, if it may now give points to these countries.
fn Game.draft_for(self, receivers: [Country]) -> Ballot {
  :voting(ballot) = @phase else fail Mistake.wrong_moment
  if receivers.has(@player) { fail Mistake.own_country }
  ballot
}

fn Game.show_draft(edit self, ballot: Ballot) -> Text {
  proved require @phase is :voting(_) and ballot.jury == @player

  @phase = :voting(ballot)
  briefings.draft(@season.contest, ballot)
}

fn Game.open_year(edit self) -> Text {
  proved require @season.contest.ballots.is_empty()

  @phase = :dealing(GreenRoom.open(edit @season, @player))
  @view()
}

// Hears a rival's jury, calls the player's, or gives the results if all have spoken.
fn Game.call_next_jury(edit self) -> Text {
  claim @has_kept_silent_since(old self) and @has_same_reputation_as(old self)
  claim @season.contest.deals == old @season.contest.deals
  claim @season.contest.ballots.starts_with(old @season.contest.ballots)

  jury = @season.contest.next_jury() else return @close_year()
  if jury != @player { return @announce(juries.rival_ballot(@season, jury)) }

  @phase = :voting(juries.suggested_ballot(@season, jury))
  broadcast.call_for_points(jury) + "\n" + @view()
}

fn Game.announce(edit self, ballot: Ballot) -> Text {
  proved require if @season.contest.calls_for_revenge(
    @season.contest.ballots.size, @player, ballot.jury,
  ) {
    ballot.points_for(@player) == 1
  }

  owed_before = copy @season.favors
  @season.announce(ballot)
  @phase = :listening
  broadcast.announcement(@season, owed_before, @player)
}

fn Game.close_year(edit self) -> Text {
  @phase = if @season.years_left() > 0 { :interval } else { :over }
  if @phase is :over { @view() + "\n" + broadcast.finale(@season, @player) } else { @view() }
}

fn Game.view(self) -> Text {
  contest = @season.contest
  match @phase {
    :dealing(room) => [
      broadcast.programme(@season, @player),
      briefings.delegations(@season, @player),
      briefings.favors_owed(@season, @player) + briefings.open_business(contest, room, @player),
    ].join("\n")
    :listening => broadcast.scoreboard(contest, @player)
    :voting(ballot) => {
      var tables = List<Text>()
      if not contest.ballots.is_empty() { tables.push(broadcast.scoreboard(contest, @player)) }
      if briefings.still_to_speak(contest, @player) is some(waiting) { tables.push(waiting) }
      tables.push(briefings.favors_owed(@season, @player) + briefings.draft(contest, ballot))
      tables.join("\n")
    }
    :interval | :over => [
      broadcast.winners(@season, @player),
      broadcast.scoreboard(contest, @player),
      broadcast.betrayals(contest, @player),
      @season_so_far(),
    ].join("\n")
  }
}

fn Game.season_so_far(self) -> Text {
  broadcast.season_table(@season, @player)
    + "\n"
    + briefings.favors_owed(@season, @player)
    + broadcast.voting_blocs(@season.recent, @player)
}
