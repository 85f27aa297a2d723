// Parses a line into a command.
import unicode
import ./help
import ./reply { refusal }
import ./values { Cents, Money, Name, Workload }

pub type Command =
  | edit_map(MapEdit)
  | load(lines: List<u8>)  // the lines between "load" and "end"
  | show(View)
  | list_drafts
  | open_draft(Name)
  | close_draft
  | discard_draft
  | edit_draft(DraftEdit)
  | suggest(max_customers: Int?, rep: Name?)
  | accept(count: Int)
  | preview_handovers
  | review
  | resume
  | confirm
  | list_redraws
  | show_handovers(redraw: Int, rep: Name?)
  | help

pub type DraftEdit =
  | move(districts: List<Name>, to: Name)
  | assign(chain: Name, to: Name)
  | hire(Name)
  | retire(rep: Name, successor: Name?)
  | undo

pub type View =
  | territories
  | accounts
  | territory(Name)
  | district(Name)
  | customer(Name)
  | chain(Name)

pub type MapEdit =
  | put_district(name: Name, rep: Name, workload: Workload, neighbors: List<Name>)
  | remove_district(name: Name)
  | border(a: Name, b: Name)
  | remove_border(a: Name, b: Name)
  | put_customer(name: Name, district: Name, revenue: Cents, chain: Name?)
  | remove_customer(name: Name)
  | put_account(chain: Name, rep: Name, workload: Workload)
  | remove_account(chain: Name)
  | set_pin(customer: Name, is_pinned: Bool)

// A blank line or a comment gets no answer.
pub fn is_ignored(line: [u8]) -> Bool { line.trim().is_empty() or line.trim().starts_with("#") }

pub fn words_of(line: [u8]) -> List<Str> {
  text = line.utf8() else fail refusal(:syntax, "the line isn't UTF-8")
  text.words().list()
}

pub fn parse(words: [Str]) -> Command {
  match words {
    ["territories"] => :show(:territories)
    ["accounts"] => :show(:accounts)
    ["show", "territory", name] => :show(:territory(parse_name(name)))
    ["show", "district", name] => :show(:district(parse_name(name)))
    ["show", "customer", name] => :show(:customer(parse_name(name)))
    ["show", "chain", name] => :show(:chain(parse_name(name)))
    ["drafts"] => :list_drafts
    ["draft", name] => :open_draft(parse_name(name))
    ["close"] => :close_draft
    ["discard"] => :discard_draft
    ["move", _, .., "to", rep] =>
      :edit_draft(:move(words[1..words.size - 2].map(word => parse_name(word)), parse_name(rep)))
    ["assign", chain, "to", rep] => :edit_draft(:assign(parse_name(chain), parse_name(rep)))
    ["hire", rep] => :edit_draft(:hire(parse_visible_name(rep)))
    ["retire", rep] => :edit_draft(:retire(parse_name(rep), none))
    ["retire", rep, "to", successor] => :edit_draft(:retire(parse_name(rep), parse_name(successor)))
    ["undo"] => :edit_draft(:undo)
    ["suggest"] => :suggest(none, none)
    ["suggest", limit] if limit != "for" => :suggest(parse_number(limit), none)
    ["suggest", "for", rep] => :suggest(none, parse_name(rep))
    ["suggest", limit, "for", rep] => :suggest(parse_number(limit), parse_name(rep))
    ["accept", count] => :accept(parse_number(count))
    ["handovers"] => :preview_handovers
    ["review"] => :review
    ["resume"] => :resume
    ["confirm"] => :confirm
    ["redraws"] => :list_redraws
    ["handovers", redraw] => :show_handovers(parse_number(redraw), none)
    ["handovers", redraw, rep] => :show_handovers(parse_number(redraw), parse_name(rep))
    ["help"] => :help
    else => :edit_map(parse_edit(words) else fail help.usage(words.first() else ""))
  }
}

// Returns none if the words aren't shaped like an edit of the map.
pub fn parse_edit(words: [Str]) -> MapEdit? {
  match words {
    ["district", name, rep, workload, ..] => :put_district(
      parse_visible_name(name),
      parse_visible_name(rep),
      parse_workload(workload),
      words[4..].map(word => parse_visible_name(word)),
    )
    ["remove", "district", name] => :remove_district(parse_name(name))
    ["border", a, b] => :border(parse_name(a), parse_name(b))
    ["remove", "border", a, b] => :remove_border(parse_name(a), parse_name(b))
    ["customer", name, district, revenue] => :put_customer(
      parse_visible_name(name),
      parse_visible_name(district),
      parse_revenue(revenue),
      none,
    )
    ["customer", name, district, revenue, chain] => :put_customer(
      parse_visible_name(name),
      parse_visible_name(district),
      parse_revenue(revenue, chain),
      parse_chain(chain),
    )
    ["remove", "customer", name] => :remove_customer(parse_name(name))
    ["pin", customer] => :set_pin(parse_name(customer), true)
    ["unpin", customer] => :set_pin(parse_name(customer), false)
    else => parse_account_edit(try account_words(words))
  }
}

// The words of a line that edits a key account. One that removes it has no rep and no workload.
data AccountWords { chain: Str, rep_and_workload: (Str, Str)? }

fn account_words(words: [Str]) -> AccountWords? {
  match words {
    ["account", chain, rep, workload] => AccountWords { chain, rep_and_workload: (rep, workload) }
    ["remove", "account", chain] => AccountWords { chain, rep_and_workload: none }
    else => none
  }
}

fn parse_account_edit(words: AccountWords) -> MapEdit {
  (rep, workload) = words.rep_and_workload else return :remove_account(parse_name(words.chain))
  :put_account(parse_account(words.chain), parse_visible_name(rep), parse_workload(workload))
}

// The key accounts that a load's lines edit. A line counts even if a word of it can't be read, so
// that the load is refused for that word, and not for a customer who relied on the line.
pub fn accounts_named_in(lines: [u8]) -> Set<Text> {
  var chains = Set<Text>()
  for line in lines.split('\n') {
    if not line.contains("account") { continue }  // Most lines needn't be split into words.
    text = line.utf8_lossy()
    if account_words(text.words().list()) is some(words) { chains.add(words.chain) }
  }

  chains
}

fn parse_name(word: Str) -> Name {
  Name.of(word)
    else fail refusal(:syntax, "a name is one printable word of up to {values.max_name_size} bytes")
}

// For the lines that can save a name. The others have to reach whatever an earlier build saved.
fn parse_visible_name(word: Str) -> Name {
  name = parse_name(word)
  if word.chars.first_where(c => unicode.is_default_ignorable(c)) is some(invisible) {
    code = Int(invisible).hex(4).upper_ascii()
    fail refusal(:syntax, "a name can't have the invisible character U+{code}")
  }

  name
}

fn parse_chain(word: Str) -> Name? {
  if word.starts_with("#") {
    fail refusal(:syntax, "a chain can't begin with #, and a comment needs its own line")
  }

  if word == values.no_chain { none } else { parse_visible_name(word) }
}

fn parse_account(word: Str) -> Name {
  parse_chain(word)
    else fail refusal(:syntax, "{word} stands for no chain, so it can't be an account")
}

fn parse_number(word: Str) -> Int {
  word.parse_digits(10) else fail refusal(:syntax, "that isn't a whole number, or is too large")
}

fn parse_workload(word: Str) -> Workload {
  if word.parse_digits(10) is some(number) and Workload.of(number) is some(workload) {
    return workload
  }

  fail refusal(:syntax, "a workload is a whole number from 0 to {values.max_workload}")
}

// `next` is the word that follows, if there is one.
fn parse_revenue(word: Str, next: Str = "") -> Cents {
  if may_separate_thousands(word, next) {
    fail refusal(
      :syntax,
      "write the revenue with no separator for thousands, and at most two decimals",
    )
  }

  if Money.read(word) is some(amount) and Cents.of(amount.units) is some(cents) { return cents }

  most = Money.units(values.max_cents)
  fail refusal(:syntax, "a revenue is a number from 0 to {most}, with at most two decimals")
}

// Whether these may be an amount such as 23.000, 23 000 or 23 500,50.
fn may_separate_thousands(word: Str, next: Str) -> Bool {
  if word.cut('.').1 is some(decimals) { return starts_with_three_digits(decimals) }
  if word.size > 3 or not is_digits(word) or not starts_with_three_digits(next) { return false }
  next.size == 3 or (next[3] is '.' | ',' and is_digits(next[4..]))
}

fn starts_with_three_digits(text: Str) -> Bool { is_digits(text.slice(0, 3) else "") }

fn is_digits(text: Str) -> Bool {
  not text.is_empty() and text.bytes.all(byte => byte.is_digit())
}
