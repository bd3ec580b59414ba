// The terminal: reads the options, and then passes lines between the player and the game.
import cli
import io
import ./broadcast { wrapped }
import ./countries { Country }
import ./game
import ./seasons { Years }

// And Our Top Marks: trade votes at a song contest, and pick the promises to keep.
data Options {
  // the delegation that you lead: any beginning, in any case, of
  // one of ardovia, brisland, calmora, drevnia, elvany, fjorden,
  // galuria, halveth
  country: Country = :ardovia,
  years: Years = 5,  // how many contests to play
  seed: Int?,        // replay the season that has this number
}

Options is cli.Cli { country as "--country NAME" }

fn play(options: Options) {
  seed = options.seed else Random.below(1_000_000)
  (started, opening) = game.start(seed, options.years, options.country)
  var current = started, input = io.stdin()
  print_lines(opening)
  while current.phase is not :over {
    // The end of the input ends the game, just as quitting does.
    line = input.read_line()?.utf8_lossy() else "quit"
    print_lines("\n" + current.respond(line))
  }
}

fn print_lines(text: Str) {
  for line in text.lines() { Console.print(line) }
}

fn main() -> u8 {
  options = cli.read<Options>("top-marks") catch e {
    // cli.report would print one line, which can be wider than the terminal.
    io.print_error(wrapped("top-marks: {e} (see --help)"))
    return e.exit_code()
  }

  play(options) catch e { return io.report(2, "top-marks: {e}") }
  0
}
