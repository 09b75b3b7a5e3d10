import cli
import io
import ./input
import ./output
import ./problems { BadInput }
import ./review
import ./works

// Remodels leaf-by-leaf transcriptions of Tibetan volumes into works and chapters.
data Options {
  collection: cli.File,  // the folder that has volumes.csv, contents.csv and leaves/
  library: cli.File,     // the folder to create
  replace: Bool,         // replace an earlier library there, and lose any edits to it
}

Options is cli.Cli { collection as "COLLECTION", library as "LIBRARY" }

table Outcome | code: u8 {
  finished    | 0
  to_review   | 1
  bad_input   | 2
  not_saved   | 3
}

fn main() -> u8 {
  options = cli.read<Options>("folios") catch e { return cli.report(e) }
  remodel(options).code
}

fn remodel(options: Options) -> Outcome {
  // Nothing on the disk changes but the library, and only once its folder has been checked.
  claim never uses files except [files.read, output.save]
  claim before output.save(saved, _, _, may_replace) {
    output.check_destination(saved, _, may_replace) returned _
  }

  (collection, library) = (options.collection.path(), options.library.path())
  output.check_destination(library, collection, options.replace) catch e {
    match e {
      output.Refusal(refusal) => complain(refusal.message())
      io.Error(unread) => complain("{unread}")
    }

    return :not_saved
  }

  edition = input.load(collection) catch e {
    match e {
      BadInput(bad) => for problem in bad.problems { complain("{problem}") }
      io.Error(unread) => complain("{unread}")
    }

    return :bad_input
  }

  texts = works.write(edition)
  output.save(library, texts, review.write(edition), options.replace) catch e {
    complain("couldn't save the library: {e}")
    return :not_saved
  }

  Console.print("Wrote {texts.works.size.with_noun("work", "works")}.")
  Console.print(review.summary(edition).trim_end())
  if not review.is_needed(edition) { return :finished }
  Console.print("A librarian should read {review.file} in the library.")
  :to_review
}

fn complain(message: Str) { io.print_error("folios: {message}") }
