// Tests that a line is either refused, or read as its writer meant it.
import ./reply { Refusal }

fn read_line(line: Str) -> Command { parse(words_of(line.bytes)) }

type ThreeDigits = Int where 0 <= it <= 999
type TwoDigits = Int where 0 <= it <= 99

test "however a revenue's digits are grouped, it's read as that amount or refused" (
  groups: [ThreeDigits; 3],
  cents: TwoDigits?,
  has_chain: Bool,
) {
  whole = groups[..each(1..=3)].map(group => group.zero_pad(3)).join("").to_int()
    else panic("it's all digits")
  amount = Cents(100 * whole + (cents else 0))
  chain: Name? = if has_chain { "mart" } else { none }
  meant = Command.edit_map(:put_customer("k", "x", amount, chain))

  (separator, point) =
    (each("", ",", ".", " ", "\t", "'", "_", "\u{a0}", "\u{202f}"), each(".", ","))
  decimals = if cents is some(number) { "{point}{number.zero_pad(2)}" } else { "" }
  revenue = "{whole.with_commas().replace(",", separator)}{decimals}"
  found = read_line("customer k x {revenue} {chain else ""}") catch Refusal(why) {
    expect why.reason is :syntax
    expect (separator != "" and whole >= 1_000) or decimals.starts_with(",")
    return
  }

  expect found == meant
}
