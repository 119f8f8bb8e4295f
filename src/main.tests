// These tests run the real main on a simulated machine.
import server/scenarios { CommandResult, read_file, run_command, write_file }

fn with_tool(scene: fn()) { scenarios.run(main, autostart: false, scene) }

test "a seed gives the same book, printed or saved, and another seed a different one"
    with scenarios {
  set_time_limit(120s)
  with_tool(() => {
    printed = run_command("--seed 7")
    expect printed.exit_code == 0 and printed.stdout.contains("The Tenth Year")
    expect run_command("--seed 7 -o annals.txt") == CommandResult {}
    expect read_file("annals.txt") == printed.stdout
    expect run_command("--seed 8").stdout != printed.stdout
  })
}

test "a bad option is refused" with scenarios {
  with_tool(() => {
    expect run_command(each("--seed x", "--seed -1", "--window")).exit_code == 2
    expect run_command("--help").stdout.contains("--seed")
  })
}

test "a seed that's too large is refused by name" with scenarios {
  with_tool(() => {
    refusal = run_command("--seed 18446744073709551616")
    expect refusal.exit_code == 2 and refusal.stdout == "" and refusal.stderr.contains("--seed")
  })
}

test "pictures are saved in a new folder, the same each time, and don't change the book"
    with scenarios {
  set_time_limit(120s)
  with_tool(() => {
    expect run_command("--seed 3 --plates new/pictures") == run_command("--seed 3")
    expect run_command("--seed 3 --plates again -o again/annals.txt") == CommandResult {}
    plates = List.filled_by(8, at => "plate-{at + 1}.svg")
    for name in plates + ["figure-1.svg", "figure-2.svg", "annals.html"] {
      file = read_file("new/pictures/{name}")
      expect file is not none and file == read_file("again/{name}")
    }
  })
}

test "old pictures are replaced, and other files are kept" with scenarios {
  set_time_limit(120s)
  with_tool(() => {
    write_file("pictures/mine.txt", "Keep this.\n")
    write_file("pictures/plate-8.svg", "Old.")
    expect run_command("--seed 41 --plates pictures -o annals.txt") == CommandResult {}
    expect read_file("pictures/mine.txt") == "Keep this.\n"
    expect (read_file("pictures/plate-8.svg") else "").starts_with("<svg")
  })
}

test "if the pictures can't be saved, the path is named and there's no book" with scenarios {
  set_time_limit(120s)
  (options, path) = each(
    ("--plates taken", "taken"),
    ("--plates blocked -o annals.txt", "blocked/plate-5.svg"),
    ("--plates pictures -o pictures/plate-2.svg", "plate-2.svg"),
  )
  with_tool(() => {
    write_file("taken", "A file, and not a folder.\n")
    write_file("blocked/plate-1.svg", "Old.")
    write_file("blocked/plate-5.svg/inside", "A folder, and not a file.\n")
    refusal = run_command("--seed 3 {options}")
    expect refusal.exit_code == 1 and refusal.stdout == "" and refusal.stderr.contains(path)
    expect read_file("annals.txt") is none and read_file("blocked/plate-1.svg") == "Old."
    expect read_file("taken") == "A file, and not a folder.\n"
  })
}

test "if only -o fails, or it names one of the pictures, the pictures have been replaced"
    with scenarios {
  set_time_limit(120s)
  (out, named) = each(("missing/annals.txt", "missing"), ("pictures/plate-2.svg", "plate-2.svg"))
  with_tool(() => {
    write_file("pictures/plate-2.svg", "Old.")
    refusal = run_command("--seed 3 --plates pictures -o {out}")
    expect refusal.exit_code == 1 and refusal.stdout == "" and refusal.stderr.contains(named)
    files = edition.compose(3)
    expect files.size == 11
    for file in files { expect read_file("pictures/{file.name}") == file.contents }
  })
}

test "--plates needs a folder" with scenarios {
  with_tool(() => {
    refusal = run_command("--seed 3 --plates")
    expect refusal.exit_code == 2 and refusal.stdout == "" and refusal.stderr.contains("--plates")
  })
}

// Each year in golden/ is kept word for word, for the rule that its test names.
const golden = embed "golden/"

fn expected_year(seed: u64, year: Int) -> Text {
  (_, text) = golden.first_where(((name, _)) => name == "bathroom-{seed}-year-{year}.txt")
    else panic("that year isn't in golden/")
  text.utf8_lossy()
}

fn check_year(seed: u64, year: Int) {
  with_tool(() => {
    expect run_command("--seed {seed} --year {year}")
      == CommandResult { stdout: expected_year(seed, year) }
  })
}

test "a year is printed by itself, with its footnotes numbered from 1" with scenarios {
  set_time_limit(120s)
  check_year(3, 2)
}

test "the first year comes without the preface, its footnote or the age's heading" with scenarios {
  set_time_limit(120s)
  check_year(3, 1)
}

test "a year by itself numbers a tower from the earlier years' reigns" with scenarios {
  set_time_limit(120s)
  check_year(3, 6)
}

test "the last year comes without the conclusion" with scenarios {
  set_time_limit(120s)
  check_year(4, 10)
}

test "the largest seed has a book like any other" with scenarios {
  set_time_limit(120s)
  check_year(18446744073709551615, 10)
}

test "a day's embraces are told in order, so the Silence ends before the newcomer submits"
    with scenarios {
  set_time_limit(120s)
  check_year(242, 4)
}

test "the robe's end is told before an embrace of the same day" with scenarios {
  set_time_limit(120s)
  check_year(9722, 3)
}

test "a gift on the Silence's first day is told before it, with no word of it" with scenarios {
  set_time_limit(120s)
  check_year(105, 3)
}

test "a gift on the Silence's second day says that its embraces came after" with scenarios {
  set_time_limit(120s)
  check_year(179, 3)
}

test "a gift in the Silence says nothing of the legs' attentions" with scenarios {
  set_time_limit(120s)
  check_year(471, 2)
}

test "a leg comes back from the sea without the robe" with scenarios {
  set_time_limit(120s)
  check_year(891, 4)
}

test "a leg comes back from the honeymoon without the robe" with scenarios {
  set_time_limit(120s)
  check_year(2371, 5)
}

test "a House that falls again owns up to its restoration" with scenarios {
  set_time_limit(120s)
  check_year(20044, 7)
}

test "a reference to another year's note gives way to that note's words" with scenarios {
  set_time_limit(120s)
  check_year(3, 10)
}

test "a year by itself says that it was the window that was open" with scenarios {
  set_time_limit(120s)
  check_year(6, 9)
}

test "a year can be saved" with scenarios {
  set_time_limit(120s)
  with_tool(() => {
    expect run_command("--seed 3 --year 6 -o year.txt") == CommandResult {}
    expect read_file("year.txt") == expected_year(3, 6)
  })
}

test "any other year, or one with --plates, is refused, and nothing is printed or saved"
    with scenarios {
  year = each("0", "11", "-1", "two", "2.5", "99999999999999999999", "", "2 --plates pictures")
  out = each("", "-o year.txt")
  with_tool(() => {
    refusal = run_command("--seed 3 {out} --year {year}")
    expect refusal.exit_code == 2 and refusal.stdout == "" and refusal.stderr.contains("--year")
    expect read_file("year.txt") is none and read_file("pictures/annals.html") is none
  })
}
