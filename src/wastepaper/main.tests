// These tests run the real main on a simulated machine.
import server/scenarios { CommandResult, run_command, start_command, write_file }

const agreements: [u8] = embed "../../example/agreements.json"
const records: [u8] = embed "../../example/journal.jsonl"

fn with_tool(scene: fn()) {
  scenarios.run(main, autostart: false, () => {
    write_file("terms", agreements)
    write_file("records", records)
    scene()
  })
}

const expected_notes = """
  note  date        kind      supplier  load  test  grade                 payable kg   amount       due
  1     2027-01-11  debit     Acme      T2    T3    cardboard          20000 > 19000   120.00   -120.00
  2     2027-01-11  debit     Acme      T3    T3    cardboard          18500 > 17575   111.00   2109.00
  3     2027-01-14  debit     Acme      T2    T5    cardboard > mixed          19000   950.00  -1070.00
  4     2027-01-14  debit     Acme      T4    T5    cardboard > mixed  22000 > 20900  1177.00   1463.00
  5     2027-01-14  debit     Acme      T5    T5    cardboard > mixed  19000 > 18050  1016.50   1263.50
  6     2027-01-20  reversal  Acme      T2    T5    mixed > cardboard          19000   950.00   -120.00
  7     2027-01-20  reversal  Acme      T4    T5    mixed > cardboard  20900 > 22000  1177.00   2640.00
  8     2027-01-20  reversal  Acme      T5    T5    mixed > cardboard  18050 > 19000  1016.50   2280.00

  """

const expected_loads = """
  load  date        supplier  status      judged on  grade         payable kg    worth     paid      due
  T1    2027-01-04  Acme      passed      -          cardboard          21000  2520.00  2520.00     0.00
  T2    2027-01-05  Acme      untested    T3         cardboard  20000 > 19000  2280.00  2400.00  -120.00
  T3    2027-01-11  Acme      failed      T3         cardboard  18500 > 17575  2109.00     0.00  2109.00
  T4    2027-01-12  Acme      untested    -          cardboard          22000  2640.00     0.00  2640.00
  T5    2027-01-13  Acme      overturned  -          cardboard          19000  2280.00     0.00  2280.00

  """

const expected_suppliers = """
  supplier  level      testing  on trust  deducted     paid      due
  Acme      tightened  1 in 3   12060.00    231.00  4920.00  6909.00

  """

test "each report of the example" with scenarios {
  with_tool(() => {
    expect run_command("notes terms records") == CommandResult { stdout: expected_notes }
    expect run_command("loads terms records") == CommandResult { stdout: expected_loads }
    expect run_command("suppliers terms records") == CommandResult { stdout: expected_suppliers }
  })
}

test "a refused record is named by its line, and no report is printed" with scenarios {
  with_tool(() => {
    payment = `{"type":"payment","load":"T9","reference":"a","amount":1}`
    expect run_command("notes terms -", input: "\n{payment}\n") == CommandResult {
      exit_code: 1,
      stderr: "wastepaper: journal line 2: the load hasn't been delivered\n",
    }
  })
}

test "a flawed agreement, a missing file and a wrong command" with scenarios {
  with_tool(() => {
    write_file("flawed", agreements.replace(`"over": 5`, `"over": 1`))
    expect run_command("notes flawed records") == CommandResult {
      exit_code: 1,
      stderr: "wastepaper: agreements: Acme: cardboard is downgraded to mixed by a reading that passes\n",
    }

    expect run_command("notes terms x")
      == CommandResult { exit_code: 2, stderr: "wastepaper: \"x\": no such file or folder\n" }
    expect run_command("notes terms").exit_code == 2
  })
}

test "a reader that goes away ends the tool with 141" with scenarios {
  with_tool(() => {
    process = start_command("notes terms records")
    process.close_output()
    expect process.wait_for_exit(1m) == 141
  })
}
