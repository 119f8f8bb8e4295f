// annals [--seed N] [-o FILE] [--year N | --plates FOLDER]
import cli
import file_changes { SaveOptions }
import io
import ./book
import ./edition

// Simulates ten years of a household's showers, and prints the curtain's history of them.
data Options {
  seed: u64?,         // which bathroom to simulate (by default, one at random)
  out: cli.File?,     // save the annals here, and don't print them
  year: book.Year?,   // give only this year of the book
  plates: cli.File?,  // also save the illustrated edition in this folder
} where year is none or plates is none, "--year can't be used with --plates"

Options is cli.Cli {
  seed as "-s --seed N", out as "-o --out FILE", year as "--year N", plates as "--plates FOLDER"
}

// No file is replaced until all have been written. A link is replaced and not followed, so that
// what it leads to is left alone.
fn save_edition(path: Path, files: [edition.File]) {
  io.make_folders(path)
  folder = io.Folder.open_to_edit(path)
  options = SaveOptions { mode: 0o666, overwrite: :link }
  file_changes.save_many((edit batch) => {
    for file in files {
      batch.stage(folder, file.name, options, add => add(file.contents))
    }
  })
}

type Clash { name: Text }

Clash is Shown {
  fn text(self) -> LogLine { "--out is the edition's own {@name}" }
}

fn publish(options: Options) {
  seed = options.seed else u64(Random.below(1_000_000))
  if options.plates?.path() is some(folder) {
    files = edition.compose(seed)
    save_edition(folder, files)
    for file in files {
      if options.out is some(out) and io.is_same_file(out.path(), "{folder}/{file.name}") {
        fail Clash { name: file.name }
      }
    }
  }

  text = book.compose(seed, options.year)
  io.save_or_print(options.out?.path(), add => add(text))
}

fn main() -> u8 {
  options = cli.read<Options>("annals") catch e { return cli.report(e) }
  publish(options) catch e { return io.report(1, "annals: {e}") }
  0
}
