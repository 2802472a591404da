// tealabel BLEND SHEET... [--cutoff PERCENT]
import cli
import io
import system
import ./book
import ./label
import ./layout
import ./numbers { Percent }
import ./sheet { Definition, Problem }

// Prints the ingredient label of BLEND, from the recipes on the sheets.
data Options {
  blend: Text,
  sheets: Sheets,
  cutoff: Text = "0%",  // leave off ingredients below this share, such as 2%
}

type Sheets = List<cli.File> where it.size > 0

Options is cli.Cli {
  blend as "BLEND", sheets as "SHEET", cutoff as "-c --cutoff PERCENT"
}

type UnknownBlend {}

fn compile(options: Options, cutoff: Percent) -> Text {
  claim if succeeds {
    io.read never failed and sheet.parse never failed and book.link never failed
  }

  var definitions = List<Definition>()
  for file in options.sheets {
    definitions.append(sheet.parse(file.text(), io.read(file.path())))
  }

  linked = book.link(definitions)
  root = linked.find(options.blend) else fail UnknownBlend {}
  layout.render(label.make(linked, root, cutoff))
}

fn report(exit_code: u8, message: Str) -> u8 {
  io.report(exit_code, "{system.unquoted_line(message)}")
}

fn main() -> u8 {
  // Nothing is printed but a finished label, and only if no step has failed.
  claim before io.write_stdout(printed) {
    any compile(_, _) returned text { printed == text.bytes }
  }

  claim never uses Console except [io.write_stdout, cli.read, cli.report]  // cli prints --help.

  options = cli.read<Options>("tealabel") catch e { return cli.report(e) }
  cutoff = numbers.parse_percent(options.cutoff)
    else return report(2, "tealabel: expected a cutoff {numbers.percent_hint}")

  text = compile(options, cutoff) catch failure {
    return match failure {
      Problem(problem) => report(1, "{problem}")
      UnknownBlend(_) => report(1, "tealabel: no sheet defines \"{options.blend}\"")
      io.Error(e) => report(2, "tealabel: {e}")
    }
  }

  io.write_stdout(text) catch e { return report(3, "tealabel: the label is incomplete: {e}") }

  0
}
