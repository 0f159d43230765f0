// The command line. This is the only module that reads or prints.
import cli
import io
import system
import ./reading
import ./report

// Finds exact formulas that link the numeric columns of a CSV file, and the rows that break them.
data Options {
  file: cli.FileOrDash,  // a CSV file with a header row, or - for standard input
  decimal_comma: Bool,   // read 1,5 as one and a half
}

Options is cli.Cli { file as "FILE" }

fn report_error(exit_code: u8, message: Str) -> u8 {
  io.report(exit_code, "formulas: {system.unquoted_line(message)}")
}

fn main() -> u8 {
  options = cli.read<Options>("formulas") catch e { return cli.report(e) }
  bytes = io.reader_or_stdin(options.file.path()).read_all() catch e {
    return report_error(2, "{e}")
  }

  how_to_read = reading.Options { has_decimal_comma: options.decimal_comma }
  sheet = reading.read_sheet(bytes, how_to_read) catch e {
    return report_error(2, "{options.file.text()}: {e.message}")
  }

  text = report.write(sheet)
  io.with_stdout(add => add(text)) catch e {
    return report_error(3, "the report is incomplete: {e}")
  }

  0
}
