// Tests that a line is either refused, or read as its writer meant it.
import unicode
import ./reply { Refusal }

fn read_line(line: Str) -> Command { parse(words_of(line.bytes)) }

type ThreeDigits = Int where 0 <= it <= 999
type TwoDigits = Int where 0 <= it <= 99

test "however a revenue's digits are grouped, it's read as that amount or refused" (
  groups: [ThreeDigits; 3],
  cents: TwoDigits?,
  has_chain: Bool,
) {
  whole = groups[..each(1..=3)].map(group => group.zero_pad(3)).join("").to_int()
    else panic("it's all digits")
  amount = Cents(100 * whole + (cents else 0))
  chain: Name? = if has_chain { "mart" } else { none }
  meant = Command.edit_map(:put_customer("k", "x", amount, chain))

  (separator, point) =
    (each("", ",", ".", " ", "\t", "'", "_", "\u{a0}", "\u{202f}"), each(".", ","))
  decimals = if cents is some(number) { "{point}{number.zero_pad(2)}" } else { "" }
  revenue = "{whole.with_commas().replace(",", separator)}{decimals}"
  found = read_line("customer k x {revenue} {chain else ""}") catch Refusal(why) {
    expect why.reason is :syntax
    expect (separator != "" and whole >= 1_000) or decimals.starts_with(",")
    return
  }

  expect found == meant
}

// The lines that can save a name, with a ~ at each name in turn.
const naming_lines: List<Str> = [
  "district ~ ann 1",
  "district y ~ 1",
  "district y ann 1 ~",
  "district y ann 1 a b ~",
  "customer ~ x 100",
  "customer k ~ 100",
  "customer ~ x 100 mart",
  "customer k ~ 100 mart",
  "customer k x 100 ~",
  "account ~ ann 1",
  "account mart ~ 1",
  "hire ~",
]

test "no line saves a name with any of the default ignorable characters, anywhere in it" {
  line = naming_lines[each(0..naming_lines.size)]
  ranges = unicode.property_ranges("Default_Ignorable_Code_Point") else panic("Unicode has it")
  for range in ranges.chunks(2) {
    for code in range[0]..=range[1] {
      c = Char.of(u32(code)) else panic("it's a character")
      why = if c.is_unsafe_to_print() {
        "a name is one printable word of up to 64 bytes"
      } else {
        "a name can't have the invisible character U+{code.hex(4).upper_ascii()}"
      }

      for name in ["{c}", "{c}né", "n{c}é", "né{c}"] {
        expect refusal_of(line.replace("~", name)) == "error syntax: {why}\n"
      }
    }
  }
}

// Returns "" if the line is read.
fn refusal_of(line: Str) -> Text {
  _ = read_line(line) catch Refusal(why) { return why.encode() }
  ""
}

test "any other printable character may be in a name" (c: Char) {
  if c.is_space() or c.is_unsafe_to_print() or unicode.is_default_ignorable(c) { return }
  for line in naming_lines { expect refusal_of(line.replace("~", "n{c}")) == "" }
}
