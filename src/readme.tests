// Plays the examples in README.md.
import server/scenarios
import ./console { ask, with_region }

with scenarios

const readme: [u8] = embed "../README.md"

test "each example runs as it's shown, on a fresh copy of the demo's region" {
  page = readme.utf8_lossy()
  examples = page.split_text("\n\n").filter(block => block.starts_with("    > "))
  expect examples.size == 3
  example = "\n{examples[each(0..examples.size)]}".replace("\n    ", "\n")
  with_region(() => {
    for exchange in example.split_text("\n> ").list()[1..] {
      (command, answer) = exchange.cut('\n')
      expect answer == ask("max", command)
    }
  })
}
