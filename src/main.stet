// port-time CONTRACT OWNER CUSTOMER [--settle FILE]
//
// Reads the files, and prints the report. Nothing else in the program uses a port.
import cli
import io
import system
import ./account
import ./contract
import ./lines { Invalid }
import ./port_call { PortCall }
import ./report
import ./settlement

// Reconciles a shipowner's and a customer's accounts of a port call, and prices each disagreement.
data Options {
  contract: cli.File,  // the contract's counting rules
  owner: cli.File,     // the shipowner's timeline
  customer: cli.File,  // the customer's timeline
  settle: cli.File?,   // price the settlement in this file
}

Options is cli.Cli {
  contract as "CONTRACT", owner as "OWNER", customer as "CUSTOMER", settle as "--settle FILE"
}

type Failure { exit_code: u8, message: Text }

fn read_file<T: Owned>(file: cli.File, parse: fn(Str) -> T fails Invalid) -> T {
  text = io.read_text(file.path()) catch e { fail Failure { exit_code: 2, message: "{e}" } }
  parse(text) catch e {
    place = if e.line_number is some(number) { "{file.text()}:{number}" } else { "{file.text()}" }
    fail Failure { exit_code: 1, message: "{place}: {e.message}" }
  }
}

fn run(options: Options) {
  terms = read_file(options.contract, text => contract.read(text))
  owner = read_file(options.owner, text => account.read(terms, text))
  customer = read_file(options.customer, text => account.read(terms, text))
  call = PortCall { contract: terms, owner, customer }
  output = if options.settle is some(file) {
    report.write_settled(call, read_file(file, text => settlement.read(call, text)))
  } else {
    report.write(call)
  }

  io.with_stdout(add => add(output)) catch e {
    fail Failure { exit_code: 3, message: "the report is incomplete: {e.text()}" }
  }
}

fn main() -> u8 {
  options = cli.read<Options>("port-time", reject_repeats: true) catch e {
    if e.reason is not :repeated { return cli.report(e) }

    // Only an option can be repeated, and --settle is the only one: --help ends the run at once.
    // Any other that's added will need its own advice, as a test in main.tests points out.
    advice: LogLine = "--settle is given more than once: put the whole settlement in one file"
    return cli.report(cli.invalid("port-time", advice))
  }

  run(options) catch e {
    return io.report(e.exit_code, "port-time: {system.unquoted_line(e.message)}")
  }

  0
}
