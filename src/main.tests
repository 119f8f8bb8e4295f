// These tests run the real main on a simulated machine.
import server/scenarios { CommandResult, read_file, read_file_bytes, run_command, write_file }

fn with_tool(scene: fn()) { scenarios.run(main, autostart: false, scene) }

test "a seed gives the same book, printed or saved, and another seed a different one"
    with scenarios {
  set_time_limit(120s)
  with_tool(() => {
    printed = run_command("--seed 7")
    expect printed.exit_code == 0 and printed.stdout.contains("The Tenth Year")
    expect run_command("--seed 7 -o annals.txt") == CommandResult {}
    expect read_file("annals.txt") == printed.stdout
    expect run_command("--seed 8").stdout != printed.stdout
  })
}

test "a bad option is refused" with scenarios {
  with_tool(() => {
    expect run_command(each("--seed x", "--seed -1", "--window")).exit_code == 2
    expect run_command("--help").stdout.contains("--seed")
  })
}

test "pictures are saved in a new folder, the same each time, and don't change the book"
    with scenarios {
  set_time_limit(120s)
  with_tool(() => {
    expect run_command("--seed 3 --plates new/pictures") == run_command("--seed 3")
    expect run_command("--seed 3 --plates again -o again/annals.txt") == CommandResult {}
    plates = List.filled_by(8, at => "plate-{at + 1}.svg")
    for name in plates + ["figure-1.svg", "figure-2.svg", "annals.html"] {
      file = read_file("new/pictures/{name}")
      expect file is not none and file == read_file("again/{name}")
    }
  })
}

test "old pictures are replaced, and other files are kept" with scenarios {
  set_time_limit(120s)
  with_tool(() => {
    write_file("pictures/mine.txt", "Keep this.\n")
    write_file("pictures/plate-8.svg", "Old.")
    expect run_command("--seed 41 --plates pictures -o annals.txt") == CommandResult {}
    expect read_file("pictures/mine.txt") == "Keep this.\n"
    expect (read_file("pictures/plate-8.svg") else "").starts_with("<svg")
  })
}

test "if the pictures can't be saved, the path is named and there's no book" with scenarios {
  set_time_limit(120s)
  (options, path) = each(
    ("--plates taken", "taken"),
    ("--plates blocked -o annals.txt", "blocked/plate-5.svg"),
    ("--plates pictures -o pictures/plate-2.svg", "plate-2.svg"),
  )
  with_tool(() => {
    write_file("taken", "A file, and not a folder.\n")
    write_file("blocked/plate-1.svg", "Old.")
    write_file("blocked/plate-5.svg/inside", "A folder, and not a file.\n")
    refusal = run_command("--seed 3 {options}")
    expect refusal.exit_code == 1 and refusal.stdout == "" and refusal.stderr.contains(path)
    expect read_file("annals.txt") is none and read_file("blocked/plate-1.svg") == "Old."
    expect read_file("taken") == "A file, and not a folder.\n"
  })
}

test "--plates needs a folder" with scenarios {
  with_tool(() => {
    refusal = run_command("--seed 3 --plates")
    expect refusal.exit_code == 2 and refusal.stdout == "" and refusal.stderr.contains("--plates")
  })
}

// These are the owner's own texts.
const second_of_3: [u8] = embed "golden/bathroom-3-year-2.txt"
const first_of_3: [u8] = embed "golden/bathroom-3-year-1.txt"
const sixth_of_3: [u8] = embed "golden/bathroom-3-year-6.txt"
const tenth_of_4: [u8] = embed "golden/bathroom-4-year-10.txt"
const third_of_9722: [u8] = embed "golden/bathroom-9722-year-3.txt"
const fourth_of_891: [u8] = embed "golden/bathroom-891-year-4.txt"
const fifth_of_2371: [u8] = embed "golden/bathroom-2371-year-5.txt"
const seventh_of_20044: [u8] = embed "golden/bathroom-20044-year-7.txt"
const ninth_of_6: [u8] = embed "golden/bathroom-6-year-9.txt"

test "--year prints one year, with its footnotes numbered from 1" with scenarios {
  set_time_limit(120s)
  (options, text) = each(
    ("--seed 3 --year 2", second_of_3.utf8_lossy()),
    ("--seed 3 --year 1", first_of_3.utf8_lossy()),
    ("--seed 3 --year 6", sixth_of_3.utf8_lossy()),
    ("--seed 4 --year 10", tenth_of_4.utf8_lossy()),
    ("--seed 9722 --year 3", third_of_9722.utf8_lossy()),
    ("--seed 891 --year 4", fourth_of_891.utf8_lossy()),
    ("--seed 2371 --year 5", fifth_of_2371.utf8_lossy()),
    ("--seed 20044 --year 7", seventh_of_20044.utf8_lossy()),
    ("--seed 6 --year 9", ninth_of_6.utf8_lossy()),
  )
  with_tool(() => {
    expect run_command(options) == CommandResult { stdout: text }
  })
}

test "a year can be saved" with scenarios {
  set_time_limit(120s)
  with_tool(() => {
    expect run_command("--seed 3 --year 6 -o year.txt") == CommandResult {}
    expect read_file_bytes("year.txt") == sixth_of_3
  })
}

test "any other year, or one with --plates, is refused, and nothing is printed or saved"
    with scenarios {
  year = each("0", "11", "-1", "two", "2.5", "99999999999999999999", "", "2 --plates pictures")
  out = each("", "-o year.txt")
  with_tool(() => {
    refusal = run_command("--seed 3 {out} --year {year}")
    expect refusal.exit_code == 2 and refusal.stdout == "" and refusal.stderr.contains("--year")
    expect read_file("year.txt") is none and read_file("pictures/annals.html") is none
  })
}
