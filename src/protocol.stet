// Parses a line into a command.
import ./reply { refusal }
import ./values { Name, Workload }

pub type Command = edit_map(MapEdit) | territories

pub type MapEdit =
  | put_district(name: Name, rep: Name, workload: Workload, neighbors: List<Name>)
  | remove_district(name: Name)
  | border(a: Name, b: Name)
  | remove_border(a: Name, b: Name)

pub fn parse(line: Str) -> Command {
  words = line.words().list()
  match words[..] {
    ["territories"] => :territories
    else => :edit_map(parse_edit(words))
  }
}

fn parse_edit(words: [Str]) -> MapEdit {
  match words {
    ["district", name, rep, workload, ..] => :put_district(
      parse_name(name),
      parse_name(rep),
      parse_workload(workload),
      words[4..].map(word => parse_name(word)),
    )
    ["remove", "district", name] => :remove_district(parse_name(name))
    ["border", a, b] => :border(parse_name(a), parse_name(b))
    ["remove", "border", a, b] => :remove_border(parse_name(a), parse_name(b))
    else => fail refusal(:syntax, "that isn't a command")
  }
}

fn parse_name(word: Str) -> Name {
  Name.of(word)
    else fail refusal(:syntax, "a name is one printable word of up to {values.max_name_size} bytes")
}

fn parse_workload(word: Str) -> Workload {
  if word.parse_digits(10) is some(number) and Workload.of(number) is some(workload) {
    return workload
  }

  fail refusal(:syntax, "a workload is a whole number from 0 to {values.max_workload}")
}
