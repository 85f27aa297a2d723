// Names and amounts. Each one's range is part of its type, so it's checked once, where it's read
// from a command or from the disk.

pub const max_name_size = 64
pub const max_workload = 100_000
pub const max_districts = 10_000
pub const max_neighbors = 50
pub const max_reps = 1_000
pub const max_customers = 100_000
pub const max_accounts = 10_000
pub const max_cents = 1_000_000_000_000

// One word, which is safe to show on another manager's terminal.
pub type Name = Text where is_name(it)

// What stands in for the chain of a customer who has none, in a table or in a command.
pub const no_chain = "-"

// In any unit that the whole map shares, such as hours a year.
pub type Workload = Int where 0 <= it <= max_workload

// One customer's revenue.
pub type Cents = Int where 0 <= it <= max_cents

pub type Money = Decimal(2)

pub fn money(cents: Int) -> Text { Money.units(cents).text().with_commas() }

pub fn signed(number: Int) -> Text {
  if number > 0 { "+{number}" } else { "{number}" }
}

fn is_name(text: Str) -> Bool {
  1 <= text.size <= max_name_size
    and text.char_list().all(c => not c.is_space() and not c.is_unsafe_to_print())
}
