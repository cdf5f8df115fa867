// cite STYLE REFERENCES MANUSCRIPT
//
// Reads the three files, and prints the finished manuscript. This is the only module with effects.
import cli
import io
import json
import scan
import ./references
import ./remark { Remark }
import ./style
import ./typeset { Finished }

// Prints a Markdown manuscript with its citations finished, followed by its notes and bibliography.
data Options {
  style: cli.File,       // the journal's style
  references: cli.File,  // the works that may be cited, in CSL-JSON
  manuscript: cli.File,  // Markdown, with citations such as [see @berg2001, p. 3]
}

Options is cli.Cli {
  style as "STYLE", references as "REFERENCES", manuscript as "MANUSCRIPT"
}

// Each of these is a line for the user, about a mistake in one of the files.
type Mistakes { lines: List<Text> }

fn read_text(file: cli.File) -> Text { io.read_text(file.path()).trim_prefix("\u{feff}") }

fn describe(file: cli.File, severity: Str, remark: Remark) -> Text {
  "{file.text()}:{remark.line}: {severity}: {remark.message}"
}

fn finish(options: Options) -> Finished {
  style_source = read_text(options.style)
  references_source = read_text(options.references)
  manuscript_source = read_text(options.manuscript)

  house_style = style.parse(style_source) catch e {
    line = match e {
      scan.ParseError(mistake) =>
        "{options.style.text()}:{mistake.line}:{mistake.column}: error: {mistake.message}"
      TooDeep(_) => "{options.style.text()}: error: a template is nested too deeply"
    }

    fail Mistakes { lines: [line] }
  }

  works = references.read(references_source) catch e {
    message = match e {
      json.Error(mistake) => "{mistake}"
      references.DuplicateId(duplicate) => "two references have the id {duplicate.id}"
    }

    fail Mistakes { lines: ["{options.references.text()}: error: {message}"] }
  }

  typeset.run(house_style, works, manuscript_source) catch e {
    fail Mistakes { lines: e.errors.map(remark => describe(options.manuscript, "error", remark)) }
  }
}

pub fn main() -> u8 {
  // The manuscript goes out as it was finished, and only after every warning about it has.
  claim before io.write_stdout(output) {
    last typeset.run returned done
      and output == done.markdown.bytes
      and every warning in done.warnings {
        any io.print_error(line) returned _ { line.ends_with(warning.message) }
      }
  }

  options = cli.read<Options>("cite") catch e { return cli.report(e) }
  finished = finish(options) catch e {
    match e {
      Mistakes(mistakes) => {
        for line in mistakes.lines { io.print_error(line) }
        return 1
      }
      io.Error(reason) => return io.report(2, "cite: {reason}")
    }
  }

  for warning in finished.warnings {
    io.print_error(describe(options.manuscript, "warning", warning))
  }

  io.write_stdout(finished.markdown) catch e {
    return io.report(3, "cite: the output is incomplete: {e}")
  }

  0
}
