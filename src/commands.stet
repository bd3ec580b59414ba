// Reads a line that the player typed.
import ./ballots { Mark }
import ./countries { Country, find_country }
import ./deals { TopMark }

pub type Command =
  | offer(Country, gives: TopMark, gets: TopMark)
  | lend(Country, TopMark)
  | borrow(Country, TopMark)
  | accept(Country)
  | apologize(Country)
  | done
  | give(Country, Mark)
  | rank(List<Country>)
  | announce
  | next
  | skip
  | look
  | season
  | help
  | quit

// Every reason for which a line can be refused.
pub table Mistake | message: Str {
  unknown_command | "That's not a command. Type 'help' for the list."
  unknown_country | "There's no such country. An initial from A to H will do."
  bad_offer       | "Write 'offer Calmora 12 10' to give 12 and get 10. Each must be 8, 10 or 12."
  bad_loan        | "Write 'lend Calmora 12' or 'borrow Calmora 12'. It must be 8, 10 or 12."
  bad_accept      | "Name one country, as in 'accept Calmora'."
  bad_apology     | "Name one country, as in 'apologize Calmora'."
  no_offer        | "They have no offer on the table."
  no_later_year   | "There's no later year to repay it in."
  already_dealt   | "You already have a deal with them this year."
  favor_owed      | "There's already a favor between you."
  no_betrayal     | "You didn't betray them last year."
  second_apology  | "You've already apologized to them."
  nothing_to_win  | "An apology would win nothing back."
  no_meetings     | "There's no time for another meeting."
  bad_give        | "Write it as 'give Calmora 12'. The marks are 12, 10, 8, 6, 4, 2 and 1."
  bad_rank        | "Name each country once, from the top down, as in 'rank Calmora Elvany'."
  own_country     | "That's your own country. Nice try."
  wrong_moment    | "You can't do that just now."
}

pub fn parse(line: Str) -> Command {
  words = line.lower_ascii().replace(",", " ").words().map(word => Text(word))
  match words {
    ["offer", country, gives, gets] => {
      :offer(
        parse_country(country),
        parse_top_mark(gives, :bad_offer),
        parse_top_mark(gets, :bad_offer),
      )
    }
    ["offer", ..] => fail Mistake.bad_offer
    ["lend", country, points] => :lend(parse_country(country), parse_top_mark(points, :bad_loan))
    ["borrow", country, points] =>
      :borrow(parse_country(country), parse_top_mark(points, :bad_loan))
    ["lend", ..] | ["borrow", ..] => fail Mistake.bad_loan
    ["accept", country] => :accept(parse_country(country))
    ["accept", ..] => fail Mistake.bad_accept
    ["apologize", country] => :apologize(parse_country(country))
    ["apologize", ..] => fail Mistake.bad_apology
    ["done"] => :done
    ["give", country, mark] => :give(parse_country(country), parse_mark(mark))
    ["give", ..] => fail Mistake.bad_give
    ["rank", ..] => :rank(parse_ranking(words[1..]))
    ["announce"] => :announce
    [] | ["next"] => :next
    ["skip"] => :skip
    ["look"] => :look
    ["season"] => :season
    ["help"] | ["?"] => :help
    ["quit"] => :quit
    else => fail Mistake.unknown_command
  }
}

fn parse_country(word: Str) -> Country { find_country(word) else fail Mistake.unknown_country }

fn parse_top_mark(word: Str, mistake: Mistake) -> TopMark {
  number = word.to_int() else fail mistake
  TopMark.of(number) else fail mistake
}

fn parse_mark(word: Str) -> Mark {
  number = word.to_int() else fail Mistake.bad_give
  Mark.of(number) else fail Mistake.bad_give
}

fn parse_ranking(words: [Text]) -> List<Country> {
  ranking = words.map(word => parse_country(word))
  if ranking.is_empty() or Set.of(ranking).size < ranking.size { fail Mistake.bad_rank }
  ranking
}

expect parse("  GIVE cal 12 ") == :give(:calmora, 12)
expect parse("rank h, b,Elvany") == :rank([:halveth, :brisland, :elvany])
expect parse("offer d 12 8") == :offer(:drevnia, 12, 8)
expect parse("offer d 12 6") fails Mistake.bad_offer
expect parse("offer d 12") fails Mistake.bad_offer
expect parse("Lend cal, 8") == :lend(:calmora, 8)
expect parse("borrow h 12") == :borrow(:halveth, 12)
expect parse("lend c 0") fails Mistake.bad_loan
expect parse("borrow c 12 12") fails Mistake.bad_loan
expect parse("Apologize Cal") == :apologize(:calmora)
expect parse("") == :next
expect parse("give c 7") fails Mistake.bad_give
expect parse("give c 99999999999999999999") fails Mistake.bad_give
expect parse("give z 12") fails Mistake.unknown_country
expect parse("rank b brisland") fails Mistake.bad_rank
expect parse("sing") fails Mistake.unknown_command
