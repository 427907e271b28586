// The first game in README.md runs as shown.
import server/scenarios
import ./helpers/clients { receive, type_in, with_server }
import ./helpers/reading { split_at }

const readme: [u8] = embed "../../README.md"

test "typing README.md's marked lines gets just the replies that it shows" with scenarios {
  blocks = readme.utf8_lossy().split_text("```text\n").map(part => copy part)
  shown = blocks[1..].map(block => split_at(block, "```").0).join("")
  expect shown.contains("~~~ Dream 2 ~~~")
  with_server([], () => {
    var played = receive("player")
    for line in shown.lines() {
      if line.strip_prefix("> ") is some(typed) { played.add("{line}\n{type_in("player", typed)}") }
    }

    expect played == shown
  })
}
