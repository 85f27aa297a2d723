import ./protocol

test "a command with the wrong words is shown its usage" {
  expect protocol.parse(["pin"]) fails Refusal { summary: "that isn't how pin is written", .. }
  expect usage("remove").lines.size == 4
  expect usage("Drafts").summary == "that isn't a command; try help"
}

test "each command in the help can be written as it's shown" {
  for line in all().lines {
    if not line.starts_with(" ") { continue }
    words = line.trim().cut_text("  ").0.words().map(word => {
      if word != word.lower_ascii() { "1" } else { word.trim_prefix("[").cut('|').0 }
    })

    // A connection handles these two by itself.
    if words[0] is "load" | "quit" { continue }
    expect (protocol.parse(words) == :help) == (words[0] == "help")
  }
}
