// The two numbers and --employee. --from and --back-pay have files of their own.
import server/scenarios { run_command }
import ./clerk { example, refused, usual, with_files }

test "the clerk has to supply both numbers, in range" with scenarios {
  with_files(example, () => {
    options = each(
      "--threshold 40",
      "--extra 0.5",
      "--threshold 169 --extra 0.5",
      "--threshold 40 --extra 1.5",
    )
    result = run_command("preview pay {options}")
    expect (result.exit_code, result.stdout) == (2, "")
  })
}

test "--employee picks employees by name" with scenarios {
  with_files(example, () => {
    expect not run_command("preview {usual} --employee Bo").stdout.contains("Ann")
    expect run_command("preview {usual} --employee Bo --employee Ann")
      == run_command("preview {usual}")
    expect run_command("preview {usual} --employee Bo\u{a0}")
      == run_command("preview {usual} --employee Bo")
    expect run_command("preview {usual} --employee bo") == refused(1, "no employee is named bo")
  })
}
