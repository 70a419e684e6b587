// These tests run `merge` through the real main, on a simulated machine.
import server/scenarios { CommandResult, run_command, write_file }
import ./helpers { failure, succeed, with_store }

fn conflict(line_number: Int, reading: Str, stored: Str, given: Str) -> CommandResult {
  failure(
    1,
    "line {line_number}: conflict: {reading} is {stored} in the store and {given} here, "
      + "so nothing was merged",
  )
}

fn disagreement(line_number: Int) -> CommandResult {
  failure(
    1,
    "line {line_number}: it's in conflict with an earlier line for the same series and time",
  )
}

test "late, repeated and corrected readings are merged" with scenarios {
  with_store("", () => {
    export = """
      bella 2026-01-02T06:00:00Z 120
      daisy 2026-01-01T06:10:00Z 0
      bella 2026-01-01T06:00:00Z 11.5

      bella 2026-01-01T07:00:00+01:00 11.50
      dasy 2026-03-01T18:10:00Z 9
      bella 2026-01-01T12:00:00Z 8

      """
    expect run_command("merge db", input: export)
      == CommandResult { stderr: "added 5, replaced 0, withdrew 0, skipped 1, started 3 runs\n" }
    expect run_command(
      "merge db",
      input: "bella 2026-01-03T06:00:00Z 13\nbella 2026-01-02T06:00:00Z 12\n",
    ) == conflict(2, "bella at 2026-01-02T06:00:00Z", "120", "12")

    withdrawals = """
      dasy 2026-03-01T18:10:00Z -
      rosie 2026-01-01T06:20:00Z -
      daisy 2026-01-01T06:10:00Z -0

      """
    expect run_command("merge db --replace", input: withdrawals)
      == CommandResult { stderr: "added 0, replaced 0, withdrew 1, skipped 2\n" }
    expect succeed("list db").stdout == """
      bella active readings=3 last=2026-01-02T06:00:00Z pages=0:0 reserved=0
      daisy active readings=1 last=2026-01-01T06:10:00Z pages=0:1 reserved=0

      """

    contradiction = """
      bella 2026-01-04T06:00:00Z 14
      bella 2026-01-02T06:00:00Z -
      bella 2026-01-02T06:00:00Z 12

      """
    expect run_command("merge db --replace", input: contradiction) == disagreement(3)

    fixes = """
      bella 2026-01-02T06:00:00Z 12
      bella 2026-01-01T18:00:00Z 10.25
      bella 2026-01-01T12:00:00Z -
      daisy 2026-01-01T12:00:00Z 8
      bella 2025-12-31T18:00:00Z 9.75
      bella 2026-01-01T06:00:00Z 11.5
      bella 2026-01-02T06:00:00Z 12.0

      """
    write_file("fixes.txt", fixes)
    expect run_command("merge db fixes.txt --replace")
      == CommandResult { stderr: "added 3, replaced 1, withdrew 1, skipped 2, made 1 move\n" }
    expect succeed("read db bella").stdout == """
      2025-12-31T18:00:00Z 9.75
      2026-01-01T06:00:00Z 11.5
      2026-01-01T18:00:00Z 10.25
      2026-01-02T06:00:00Z 12

      """
  })
}
