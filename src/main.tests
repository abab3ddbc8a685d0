// Runs the real main on a simulated machine. The tests here are of the examples, the command line
// and the exit codes. The rest are in cases/, by subject, and use the helpers that are here.
import server/scenarios { CommandResult, run_command, write_file }

pub const example_contract: Str = embed "../examples/contract.txt"
pub const example_owner: Str = embed "../examples/owner.txt"
pub const example_customer: Str = embed "../examples/customer.txt"
const example_report: Str = embed "../examples/report.txt"
const example_settlement: Str = embed "../examples/settlement.txt"
const example_settled: Str = embed "../examples/settled.txt"

const golden_files = embed "cases/golden/"

// The report in cases/golden/NAME.txt.
pub fn golden(name: Str) -> Text {
  file = golden_files.first_where(file => file.0 == "{name}.txt") else panic("no such golden file")
  file.1.utf8() else panic("a report is text")
}

pub const report_command = "contract owner customer"
pub const settle_command = "contract owner customer --settle settlement"

// Runs the scene on a machine that has those four files. Any that isn't given is the example's.
pub fn with_files(
  contract: Str = example_contract,
  owner: Str = example_owner,
  customer: Str = example_customer,
  settlement: Str = example_settlement,
  scene: fn(),
) {
  files: [(Str, [u8])] = [
    ("contract", contract),
    ("owner", owner),
    ("customer", customer),
    ("settlement", settlement),
  ]
  scenarios.run(main, autostart: false, files: files, scene)
}

test "the example's report" with scenarios {
  with_files(() => {
    expect run_command(report_command) == CommandResult { stdout: example_report }
  })
}

test "the example's settlement" with scenarios {
  with_files(() => {
    expect run_command(settle_command) == CommandResult { stdout: example_settled }
  })
}

test "a mistake is reported with its file and line, and nothing is printed" with scenarios {
  with_files(() => {
    write_file("typo", "\n2027-03-32 08:00 notice")
    expect run_command("contract owner typo") == CommandResult {
      exit_code: 1,
      stderr: "port-time: typo:2: '2027-03-32' isn't a date, such as 2027-03-01\n",
    }

    write_file("empty", "")
    expect run_command("empty owner customer")
      == CommandResult { exit_code: 1, stderr: "port-time: empty: there's no 'currency:' line\n" }
  })
}

test "a mistake in a settlement is reported with its line, and nothing is printed" with scenarios {
  with_files(() => {
    write_file("settlement", "owner concedes: 1-3\ncustomer concedes: 2\n")
    expect run_command(settle_command)
      == CommandResult { exit_code: 1, stderr: "port-time: settlement:2: point 2 is given twice\n" }

    write_file("settlement", "owner concedes: 1\n\nsplit: 2 at 2027-03-04 10:00\n")
    expect run_command(settle_command) == CommandResult {
      exit_code: 1,
      stderr: "port-time: settlement:3: 2027-03-04 10:00 isn't inside point 2, 2027-03-04 08:00 to 10:00\n",
    }
  })
}

test "a missing file or operand exits with 2" with scenarios {
  with_files(() => {
    expect run_command("contract x customer")
      == CommandResult { exit_code: 2, stderr: "port-time: \"x\": no such file or folder\n" }
    expect run_command("contract owner x")
      == CommandResult { exit_code: 2, stderr: "port-time: \"x\": no such file or folder\n" }
    expect run_command("contract owner").exit_code == 2
  })
}

test "a settlement that can't be read exits with 2" with scenarios {
  with_files(() => {
    expect run_command("contract owner customer --settle x")
      == CommandResult { exit_code: 2, stderr: "port-time: \"x\": no such file or folder\n" }
    expect run_command("contract owner customer --settle").exit_code == 2
  })
}

// main answers any repeated option with advice about --settle. If this fails, mend that first.
test "--settle is the only option that can be repeated" with scenarios {
  with_files(() => {
    help = run_command("--help --help")
    expect help.exit_code == 0
    options = help.stdout.words().filter(word => word.starts_with("-")).map(word => Text(word))
    expect options == ["--settle", "-h,", "--help"]
  })
}

test "a second --settle is a wrong command line, however it's written" with scenarios {
  first = each("--settle first", "--settle=first")
  second = each("--settle second", "--settle=second", "--settle first", "--settle missing")
  command = each(
    "contract owner customer {first} {second}",
    "{first} contract {second} owner customer",
    "{first} contract owner customer {second} --settle settlement",
  )
  with_files(() => {
    write_file("first", "owner concedes: 1\n")
    write_file("second", "customer concedes: 3\n")
    expect run_command(command) == CommandResult {
      exit_code: 2,
      stderr: "port-time: --settle is given more than once: put the whole settlement in one file "
        + "(see --help)\n",
    }
  })
}
