// Tests that nothing a manager is told depends on the drafts of another.
import random
import sim
import server/scenarios
import ./console { ask, run_all, sign_in, with_region }

with scenarios

// Every command that uses a draft, and some that change the map under one.
const commands: List<Str> = [
  "draft d",
  "draft secret",
  "drafts",
  "move bridge to cy",
  "move lakes to ann",
  "move beach to zed",
  "assign deli to bo",
  "accounts",
  "hire zed",
  "retire cy",
  "undo",
  "suggest",
  "suggest for bo",
  "suggest for zed",
  "accept 1",
  "review",
  "review",
  "confirm",
  "confirm",
  "resume",
  "handovers",
  "handovers 1",
  "redraws",
  "territories",
  "show territory zed",
  "show district bridge",
  "pin garage",
  "unpin garage",
  "remove district dunes",
  "close",
  "discard",
]

// What Max is told in a random session. Between his commands Maxine, whose name begins with his,
// either works on drafts of her own or just asks for help.
fn answers_to_max(seed: Int, has_secrets: Bool) -> List<Text> {
  var answers = List<Text>()
  with_region(() => {
    sign_in("maxine", "maxine")
    run_all("maxine", ["district dunes cy 5 beach", "account deli ann 5"])
    opening: List<Str> = ["draft secret", "hire zed", "retire cy to zed", "draft d", "suggest"]
    run_all("maxine", opening.map(command => if has_secrets { command } else { "help" }))

    var rng = random.new(seed)
    run_all("max", ["draft d"])
    for _ in 0..40 {
      (his, hers) = (commands[rng.below(commands.size)], commands[rng.below(commands.size)])
      is_public = ["confirm", "pin", "unpin", "remove"].any(word => hers.starts_with(word))
      _ = ask("maxine", if has_secrets and not is_public { hers } else { "help" })
      answers.push("{his}: {ask("max", his)}")
    }
  })

  answers
}

test "a manager is told the same, whatever another has in their drafts" {
  // Otherwise Maxine's saves take time, which shows in the time of Max's next redraw.
  sim.set_max_delay(0ms)
  seed = each(0..40)
  expect answers_to_max(seed, true) == answers_to_max(seed, false)
}

test "one manager's drafts don't use up another's quota" {
  with_region(() => {
    sign_in("maxine", "maxine")
    for i in 0..20 { run_all("maxine", ["draft d{i}"]) }
    expect ask("maxine", "draft more") == "error full: a manager has at most 20 drafts"
    expect ask("max", "draft d0").starts_with("ok started")
    expect ask("max", "drafts") == "  draft  steps\n  d0         0\nok 1 draft"
  })
}
