// These tests run the real main on a simulated machine.
import server/scenarios { becomes_true, run_command, start_command }
import ./audit

fn with_tool(scene: fn()) { scenarios.run(main, autostart: false, scene) }

const two_years: Text = "done\nskip\nannounce\nskip\nnext\n".repeat(2)

test "a season plays to its end, and its seed replays it" with scenarios {
  with_tool(() => {
    played = run_command("--seed 7 --years 2 --country elvany", input: two_years)
    expect played.exit_code == 0 and played.stderr == ""
    expect played.stdout.contains("You lead Elvany's delegation")
    expect played.stdout.count("And our top marks") == 16
    expect played.stdout.contains("The season goes to")
    expect run_command("--seed 7 --years 2 --country elvany", input: two_years) == played
    expect run_command("--seed 8 --years 2 --country elvany", input: two_years) != played
  })
}

test "each line is answered as it arrives, and the end of the input quits" with scenarios {
  with_tool(() => {
    process = start_command("--seed 1")
    expect becomes_true(1s, () => process.stdout().contains("\n> "))
    process.type_bytes([0xff, '\n'])
    expect becomes_true(1s, () => process.stdout().contains("That's not a command"))
    process.close_input()
    expect process.wait_for_exit(1s) == 0
    expect process.stdout().ends_with("by the stage door.\n")
  })
}

test "with no options it's five years as Ardovia, from a new seed that can be replayed"
    with scenarios {
  with_tool(() => {
    played = run_command("")
    expect played.stdout.contains("You lead Ardovia's delegation")
    expect played.stdout.contains("=== Year 1 of 5 ===")
    seed = played.stdout.lines()[0].trim_prefix("AND OUR TOP MARKS (seed ").trim_suffix(")")
    expect run_command("--seed {seed}") == played
    expect run_command("") != played
  })
}

test "a bad option is refused" with scenarios {
  with_tool(() => {
    expect run_command(each("--years 0", "--country narnia", "--seed x")).exit_code == 2
    expect run_command("--years 0").stderr == "top-marks: --years must be at least 1 (see --help)\n"
    expect run_command("--years 0").stdout == ""
  })
}

test "--help lists the options" with scenarios {
  with_tool(() => {
    expect run_command("--help").stdout == """
      usage: top-marks [options]
      And Our Top Marks: trade votes at a song contest, and pick the promises to keep.
        --country NAME  the delegation that you lead: any beginning, in any case, of
                        one of ardovia, brisland, calmora, drevnia, elvany, fjorden,
                        galuria, halveth (ardovia by default)
        --years N       how many contests to play (at least 1) (5 by default)
        --seed N        replay the season that has this number
        -h, --help

      """
  })
}

test "--country takes a name or any beginning of it, in any case" with scenarios {
  with_tool(() => {
    for country in Country.all {
      expected = run_command("--seed 1 --country {country.name}")
      expect expected.exit_code == 0 and expected.stdout.contains("You lead {country.title}'s")
      for word in [country.title[..], country.name[..1], country.title[..3].upper_ascii()] {
        expect run_command("--seed 1 --country {word}") == expected
      }
    }
  })
}

const country_list = "ardovia, brisland, calmora, drevnia, elvany, fjorden, galuria, halveth"

fn unwrapped(text: Str) -> Text { text.words().list().join(" ") }

test "--country refuses any other word, and lists the countries, as the help does" with scenarios {
  with_tool(() => {
    for word in ["Ardovian", "", "lvany", "e,", "z"] {
      refused = run_command("--seed 1 --country={word}")
      expect refused.exit_code == 2 and refused.stdout == ""
      expect unwrapped(refused.stderr).contains("--country has to be one of {country_list}")
    }

    expect unwrapped(run_command("--help").stdout).contains(country_list)
  })
}

test "the help and the refusal of a country fit the terminal" with scenarios {
  with_tool(() => {
    help = run_command("--help")
    expect help.exit_code == 0 and audit.too_wide(help.stdout) == []
    expect help.stdout.contains("(ardovia by default)") and help.stdout.contains("(5 by default)")
    expect audit.too_wide(run_command("--country zz").stderr) == []
  })
}

test "whatever is wrong with the command line, the refusal fits the terminal" with scenarios {
  with_tool(() => {
    option = each("--country", "--years", "--seed", "-country", "-seed", "--colour", "stray-word")
    for value in ["", " zz", "=", "=0.5", " -x", " --seed", " 99999999999999999999"] {
      refused = run_command("{option}{value}")
      expect refused.exit_code == 2 and refused.stdout == "" and refused.stderr != ""
      expect audit.too_wide(refused.stderr) == []
    }
  })
}
