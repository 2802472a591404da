// These tests run the real main on a simulated machine, with damaged sheets and drawn recipes. The
// cases that are written by hand are in runs/, and use the helpers here.
import server/scenarios { CommandResult, run_command, write_file }
import ./mistakes { Mistake }
import ./model { Job, Order }

const pantry: [u8] = embed "../examples/pantry.tea"
const blends: [u8] = embed "../examples/blends.tea"
const orchard: [u8] = embed "../examples/orchard.tea"

// The machine starts with the example sheets.
pub fn with_tool(scene: fn()) {
  scenarios.run(main, autostart: false, () => {
    write_file("pantry.tea", pantry)
    write_file("blends.tea", blends)
    write_file("orchard.tea", orchard)
    scene()
  })
}

// Writes the sheets as a.tea, b.tea and so on, and runs the command once.
pub fn expect_run(sheets: [Str], arguments: Str, expected: CommandResult) {
  with_tool(() => {
    for number, text in sheets { write_file(model.sheet_names[number], text) }
    expect run_command(arguments) == expected
  })
}

// Orchard tea again, with the stockroom's names.
pub const stockroom = """
  ingredient Assam TGFOP lot 2291
    label Black tea
    loss 3%
  ingredient Cinnamon
  ingredient Apple cubes 5mm
    loss 85%
    label Apple
  ingredient Peel OR-7
    loss 70%
    label   Orange   peel
    allergens sulphites

  blend Fruit mix
    3 kg Apple cubes 5mm
    1 kg Peel OR-7

  blend Orchard tea
    600 g Assam TGFOP lot 2291
    100 g Cinnamon
    dried 300 g Fruit mix
  """

test "a damaged sheet gives a label or an error with its place, and never both" (
  position: u16,
  new_byte: u8?,
) with scenarios {
  var damaged = concat([pantry, blends])
  at = Int(position) * 7 % damaged.size
  if new_byte is some(byte) { damaged[at] = byte } else { _ = damaged.remove(at) }
  with_tool(() => {
    write_file("new.tea", concat(["blend Top\n1 g Holiday tea\n", damaged]))
    run = run_command("Top new.tea")
    if run.exit_code == 0 {
      expect run.stdout.contains("\nAllergens: ") and run.stderr == ""
    } else {
      expect run.exit_code == 1 and run.stdout == "" and run.stderr.starts_with("new.tea:")
    }
  })
}

fn run_job(job: Job, sheets: [List<Text>], order: Order? = none) -> CommandResult {
  for number, lines in sheets {
    write_file(model.sheet_names[number], lines.join(if job.has_crlf { "\r\n" } else { "\n" }))
  }

  run_command("{job.arguments()} {order?.argument() else ""}")
}

test "a label matches the model's" (job: Job) with scenarios {
  expected = if job.error() is some(stderr) {
    CommandResult { exit_code: 1, stderr }
  } else {
    CommandResult { stdout: job.label() }
  }

  with_tool(() => { expect run_job(job, job.sheets()) == expected })
}

test "a batch sheet matches the model's" (job: Job, order: Order) with scenarios {
  expected = if job.error() is some(stderr) {
    CommandResult { exit_code: 1, stderr }
  } else {
    CommandResult { stdout: job.batch_sheet(order) }
  }

  with_tool(() => { expect run_job(job, job.sheets(), order) == expected })
}

test "a batch sheet is the same with or without label lines" (job: Job, order: Order)
    with scenarios {
  bare = job.without_label_lines()
  with_tool(() => {
    (run, bare_run) = (run_job(job, job.sheets(), order), run_job(bare, bare.sheets(), order))
    expect run == bare_run
  })
}

test "a mistake in a drawn recipe gives its own error, at its own line, and no label" (
  job: Job,
  mistake: Mistake,
  order: Order?,
) with scenarios {
  spoiled = mistakes.spoil(job, mistake)
  with_tool(() => {
    run = run_job(job, spoiled.sheets, order)
    expect run.exit_code == 1 and run.stdout == ""
    expect spoiled.right_errors.has(run.stderr)
  })
}
