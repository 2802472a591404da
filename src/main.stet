// tealabel BLEND SHEET... [--cutoff PERCENT] [--batch WEIGHT]
part proofs/main

import cli
import io
import system
import ./batch
import ./book
import ./label
import ./layout
import ./naming
import ./nesting
import ./numbers { Percent, Target }
import ./sheet { Definition, Problem }

// Prints the ingredient label of BLEND, from the recipes on the sheets.
data Options {
  blend: Text,
  sheets: Sheets,
  cutoff: Text = "0%",  // leave off ingredients below this share, such as 2%
  batch: Text?,         // print what to weigh out to have this much after drying, such as 5kg
}

type Sheets = List<cli.File> where it.size > 0

Options is cli.Cli {
  blend as "BLEND", sheets as "SHEET", cutoff as "-c --cutoff PERCENT", batch as "--batch WEIGHT"
}

type UnknownBlend {}

fn compile(options: Options, cutoff: Percent, target: Target?) -> Text {
  claim if succeeds {
    io.read never failed and sheet.parse never failed and book.link never failed
  }

  claim if succeeds {
    any read_sheets(files) returned definitions {
      files == options.sheets and result == text_for(definitions, options.blend, cutoff, target)
    }
  }

  // It gives up only if one of its steps does.
  claim fails == (read_sheets failed _ or text_for failed _)

  text_for(read_sheets(options.sheets), options.blend, cutoff, target)
}

// Returns the definitions from all the sheets, in order.
fn read_sheets(files: [cli.File]) -> List<Definition> {
  // Each file is read once, and what it held is parsed under its own name.
  claim before io.read(path, _) {
    files.get(io.read.calls.size) is some(file) and path == file.path()
  }

  claim before sheet.parse(name, contents) {
    io.read.calls.size == sheet.parse.calls.size + 1
      and last io.read returned contents
      and files.get(sheet.parse.calls.size) is some(file)
      and name == file.text()
  }

  claim if succeeds {
    sheet.parse.calls.size == files.size
      and result == sheet.parse.calls.flat_map(call => call.result else [])
  }

  claim fails == (io.read failed _ or sheet.parse failed _)

  var definitions = List<Definition>()
  for done, file in files {
    invariant io.read.calls.size == done and sheet.parse.calls.size == done
    invariant io.read never failed and sheet.parse never failed
    invariant definitions == sheet.parse.calls.flat_map(call => call.result else [])

    definitions.append(sheet.parse(file.text(), io.read(file.path())))
  }

  definitions
}

// Returns a batch sheet if there's a target, and otherwise a label.
fn text_for(definitions: [Definition], blend: Str, cutoff: Percent, target: Target?) -> Text {
  // The text is for the blend, and the weight or the cutoff, that were asked for. Each step's error
  // is passed on as it is.
  claim if book.link(definitions) fails problem { fails Problem(passed) and passed == problem }
  claim if book.link(definitions) returns linked and linked.find(blend) is none {
    fails UnknownBlend
  }

  claim if book.link(definitions) returns linked and linked.find(blend) is some(root) {
    if target is some(wanted) {
      (if batch.make(linked, root, wanted) fails problem {
        fails Problem(passed) and passed == problem
      })
        and if batch.make(linked, root, wanted) returns made {
          succeeds and layout.shows_batch(result, made)
        }
    } else {
      (if label.make(linked, root, cutoff) fails problem {
        fails Problem(passed) and passed == problem
      })
        and if label.make(linked, root, cutoff) returns made {
          succeeds and layout.shows(result, made, numbers.percent_text(cutoff))
        }
    }
  }

  // However the sheets' names lead from the blend to an ingredient, its allergens are printed.
  claim if succeeds {
    every way: List<u32> {
      every allergen in naming.allergens_reached(definitions, blend, way) {
        layout.declares(result, allergen)
      }
    }
  }

  linked = book.link(definitions)
  root = linked.find(blend) else fail UnknownBlend {}
  proof allergens_are_found(linked, definitions, blend, root)
  if target is some(wanted) { return layout.render_batch(batch.make(linked, root, wanted)) }
  layout.render(label.make(linked, root, cutoff))
}

fn report(exit_code: u8, message: Str) -> u8 {
  claim result == exit_code
  claim any io.report(_, line) returned _ { identical(line, system.unquoted_line(message)) }

  io.report(exit_code, system.unquoted_line(message))
}

spec fn is_reported(problem: Problem) -> Bool {
  any report(_, message) returned _ {
    message
      == problem.place.file + ":" + signed_decimal(problem.place.line) + ": " + problem.message
  }
}

fn main() -> u8 {
  // Nothing is printed but a finished label or batch sheet, and only if no step has failed.
  claim before io.write_stdout(printed) {
    any compile(_, _, _) returned text { printed == text.bytes }
  }

  // That's the one that the command line asks for, and it's printed once, in full.
  claim before compile(asked, asked_cutoff, asked_target) {
    any cli.read<Options>(_, _, _, _, _) returned given {
      asked == given
        and numbers.percent_in(given.cutoff) == asked_cutoff
        and if given.batch is some(weight) {
          asked_target is not none and asked_target == numbers.parse_target(weight)
        } else {
          asked_target is none
        }
    }
  }

  claim cli.read called
  claim after cli.read<Options>(_, _, _, _, _) returned given {
    numbers.percent_in(given.cutoff) is none
      or (given.batch is some(weight) and numbers.parse_target(weight) is none and result == 2)
      or compile called
  }

  claim io.write_stdout.calls.size <= 1
  claim after compile(_, _, _) returned _ { io.write_stdout called }
  claim every compile(_, _, _) returned _ { (result == 0) == (io.write_stdout never failed) }

  // A mistake ends the run with an error that starts with its file and line.
  claim after sheet.parse(_, _) failed problem { result == 1 and is_reported(problem) }
  claim after book.link(_) failed problem { result == 1 and is_reported(problem) }
  claim after label.make(_, _, _) failed problem { result == 1 and is_reported(problem) }
  claim after batch.make(_, _, _) failed problem { result == 1 and is_reported(problem) }

  // A run that has no label to print never looks like a success to a script.
  claim after compile(_, _, _) failed _ { result != 0 }

  claim never uses Console except [io.write_stdout, cli.read, cli.report]  // cli prints --help.

  options = cli.read<Options>("tealabel") catch e { return cli.report(e) }
  cutoff = numbers.parse_percent(options.cutoff)
    else return report(2, "tealabel: expected a cutoff {numbers.percent_hint}")

  var target: Target? = none
  if options.batch is some(weight) {
    target = numbers.parse_target(weight)
    if target is none {
      return report(2, "tealabel: expected a batch {numbers.target_hint}")
    }
  }

  text = compile(options, cutoff, target) catch failure {
    return match failure {
      Problem(problem) => report(1, "{problem}")
      UnknownBlend(_) => report(1, "tealabel: no sheet defines \"{options.blend}\"")
      io.Error(e) => report(2, "tealabel: {e}")
    }
  }

  io.write_stdout(text) catch e { return report(3, "tealabel: the label is incomplete: {e}") }

  0
}
