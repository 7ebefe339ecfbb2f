// Helpers that run the real main on a simulated machine, and expect just what it prints for a page.
import server/scenarios { CommandResult, run_command, write_file }
import ./export
import ./main
import ./manual

fn with_page(page: Str, scene: fn()) {
  scenarios.run(main.main, autostart: false, () => {
    write_file("x.1", "{page}\n")
    scene()
  })
}

// With --json, the command has to give the same findings and warnings.
pub fn expect_table(page: Str, printed: Str, stderr: Str = "") {
  with_page(page, () => {
    expect run_command("x.1") == CommandResult { stdout: "{printed}\n", stderr }
    expect run_command("--json x.1")
      == CommandResult { stdout: export.text(manual.read(page)), stderr }
  })
}

// Spaces and line breaks don't count.
pub fn expect_json(page: Str, printed: Str) {
  with_page(page, () => {
    result = run_command("--json x.1")
    expect CommandResult { ..result, stdout: without_spaces(result.stdout) }
      == CommandResult { stdout: without_spaces(printed) }
  })
}

fn without_spaces(text: Str) -> Text { text.words().list().join("") }

pub fn expect_suggestions(page: Str, line: Str, suggestions: [Text]) {
  with_page(page, () => {
    expect run_command("--suggest '{line}' x.1")
      == CommandResult { stdout: suggestions.map(each => "{each}\n").join("") }
  })
}

pub fn warning(line: Int, name: Str) -> Text {
  "manopts: x.1: line {line}: {name} was left out, "
    + "since it follows what looks like an example or a reference\n"
}
