// The command line. This is the only module that reads or prints.
import cli
import io
import system
import ./category
import ./discover { discover }
import ./reading
import ./report
import ./settings { Count, Effort, Settings }
import ./tolerance { Percent, Tolerance }

// Finds exact formulas that link the numeric columns of a CSV file, and the rows that break them.
data Options {
  file: cli.FileOrDash,    // a CSV file with a header row, or - for standard input
  by: List<Text>,          // split by this column, in place of all those with few values
  tolerance: Percent = 5,  // the percentage of rows that may break a formula
  terms: Count = 8,        // the most terms on the right of a formula
  effort: Effort = 1,      // try N times as many samples
  show: Size = 10,         // list at most N breaking rows for each formula
  all: Bool,               // list every breaking row
  decimal_comma: Bool,     // read 1,5 as one and a half
}

Options is cli.Cli {
  file as "FILE", by as "--by COLUMN", tolerance as "--tolerance PERCENT"
}

fn report_error(exit_code: u8, message: Str) -> u8 {
  io.report(exit_code, "formulas: {system.unquoted_line(message)}")
}

fn main() -> u8 {
  options = cli.read<Options>("formulas") catch e { return cli.report(e) }
  bytes = io.reader_or_stdin(options.file.path()).read_all() catch e {
    return report_error(2, "{e}")
  }

  how_to_read = reading.Options { has_decimal_comma: options.decimal_comma, categories: options.by }
  sheet = reading.read_sheet(bytes, how_to_read) catch e {
    return report_error(2, "{options.file.text()}: {e.message}")
  }

  categories = category.categories(sheet, options.by) catch e {
    return report_error(2, "{options.file.text()}: no column is named {e.name}")
  }

  settings = Settings {
    tolerance: Tolerance { percent: options.tolerance },
    max_terms: options.terms,
    effort: options.effort,
  }

  rows_to_show = if options.all { sheet.lines.size } else { options.show }
  text = report.write(sheet, categories, discover(sheet, categories, settings), rows_to_show)
  io.with_stdout(add => add(text)) catch e {
    return report_error(3, "the report is incomplete: {e}")
  }

  0
}
