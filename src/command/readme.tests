// The examples in README.md run as it shows them.
import server/scenarios { run_command }
import ./helpers { cheapest_example, example_voyage, is_shown, ten_days, with_example, with_folder }

test "the main example runs as README.md shows" with scenarios {
  with_example([], () => {
    result = run_command(example_voyage)
    expect is_shown("tmp/main {example_voyage.replace("ship", "example")}")
    expect (result.exit_code, result.stderr) == (0, "") and is_shown(result.stdout)

    later = run_command(example_voyage.replace("2027-02-19", "2027-02-26"))
    expect later.exit_code == 1 and later.stdout.contains("\nCANNOT BE SUPPLIED\n")
  })
}

test "the examples with several packs run as README.md shows" with scenarios {
  cheapest = "{ten_days} --cheapest"
  in_dollars = "{cheapest} --currency USD --rate 0.7414"
  for command in [cheapest, in_dollars] {
    expect is_shown("tmp/main {command.replace("ship", "example-cheapest")}")
  }

  expect cheapest_example.any(
    ((name, text)) => name == "catalog.csv" and is_shown(text.utf8_lossy())
  )
  with_folder(cheapest_example, () => {
    (plain, converted) = (run_command(cheapest), run_command(in_dollars))
    expect (plain.exit_code, plain.stderr) == (0, "") and is_shown(plain.stdout)
    expect (converted.exit_code, converted.stderr) == (0, "")

    // Only ORDER and COST are shown again, since the rest is the same.
    [summary, order, cost, leftovers] =
      converted.stdout.split_text("\n\n").list() else panic("the report has four sections")

    expect is_shown("{order}\n\n{cost}")
    expect plain.stdout.starts_with("{summary}\n\nORDER")
      and plain.stdout.ends_with("\n\n{leftovers}")
  })
}
