import cli
import io
import ./input
import ./output
import ./problems { BadInput }
import ./works

// Remodels leaf-by-leaf transcriptions of Tibetan volumes into works and chapters.
data Options {
  collection: cli.File,  // the folder that has volumes.csv, contents.csv and leaves/
  library: cli.File,     // the folder to create
}

Options is cli.Cli { collection as "COLLECTION", library as "LIBRARY" }

table Outcome | code: u8 {
  finished    | 0
  bad_input   | 2
  not_saved   | 3
}

fn main() -> u8 {
  options = cli.read<Options>("folios") catch e { return cli.report(e) }
  remodel(options).code
}

fn remodel(options: Options) -> Outcome {
  edition = input.load(options.collection.path()) catch e {
    match e {
      BadInput(bad) => for problem in bad.problems { complain("{problem}") }
      io.Error(unread) => complain("{unread}")
    }

    return :bad_input
  }

  texts = works.write(edition)
  output.save(options.library.path(), texts) catch e {
    complain("couldn't save the library: {e}")
    return :not_saved
  }

  Console.print("Wrote {texts.works.size.with_noun("work", "works")}.")
  :finished
}

fn complain(message: Str) { io.print_error("folios: {message}") }
