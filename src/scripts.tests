// Plays scripts. A script is a list of the lines that the player types, in which "" is Enter.
import ./countries { Country }
import ./game { Game }
import ./seasons { Years }

// These go from the green room to the player's draft, to the results, and to the next green room.
pub const to_the_draft: List<Text> = ["done", "skip"]
pub const to_the_results: List<Text> = to_the_draft + ["announce", "skip"]
pub const to_next_year: List<Text> = to_the_results + [""]

// Goes from the green room to the next one, and gives this rival just 1 point on the way.
pub fn year_of_cheating(rival: Str) -> List<Text> {
  to_the_draft + ["give {rival} 1", "announce", "skip", ""]
}

// A game, and all that it has printed.
pub data Session { game: Game, opening: Text, replies: List<Text> = [] }

// Starts a game, and types these lines.
pub fn play(seed: Int, years: Years, lines: [Text], player: Country = :ardovia) -> Session {
  (started, opening) = game.start(seed, years, player)
  Session { game: started, opening }.then(lines)
}

// Returns the session after these further lines.
pub fn Session.then(take self, lines: [Text]) -> Session {
  for line in lines { @replies.push(@game.respond(line)) }
  self
}

pub fn Session.last_reply(self) -> Text { @replies.last() else panic("nothing has been typed") }

// Returns all the replies, without the opening.
pub fn Session.shown(self) -> Text { @replies.join("\n") }

// Returns all that the terminal would have printed.
pub fn Session.transcript(self) -> Text { @opening + "\n" + @shown() }

pub fn expect_in_order(text: Str, parts: [Text]) {
  var rest = text
  for part in parts {
    expect rest.contains(part)
    rest = rest.cut_text(part).1 else panic("it's there")
  }
}
