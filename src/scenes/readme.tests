// Checks README.md's examples against the server.
import server/scenarios
import ../main { with_server }
import ./engineer { ask }

with scenarios

const readme: Str = embed "../../README.md"

fn readme_section(title: Str) -> List<Text> {
  (_, some(rest)) = readme.cut_text("\n## {title}\n") else panic("README.md has no {title}")
  rest.cut_text("\n## ").0.lines().map(line => copy line)
}

test "each session in README.md gets the replies that it shows" {
  title = each("A session", "Reaching 13.3", "Swabbing")
  shown = readme_section(title).filter_map(line => copy try line.strip_prefix("    "))
  requests = shown.filter_map(line => copy try line.strip_prefix("> "))
  expect not requests.is_empty()

  with_server("--manual --sections 2", () => {
    expect requests.map(request => "> {request}\n{ask(request)}").join("\n") == shown.join("\n")
  })
}

test "each section starts with the angles in README.md's table" {
  rows = readme_section("The machine").filter(line => line.starts_with("| `")).map(row => {
    [_, name, _, on, off, ..] = row.split('|').list()[..] else panic("a short row: {row}")
    "{name.trim().trim_chars("`")} on={on.trim()}.0 off={off.trim()}.0"
  })

  with_server("--manual", () => {
    expect ask("TIMING {each(1, 6)}") == "OK 8\n{rows.join("\n")}"
  })
}
