// What a pilot can type.

pub type Command = map | help | quit

pub const help = """
  map             the valley and its places
  help, quit
  """

pub fn parse(line: [u8]) -> Command? {
  text = (try line.utf8()).lower_ascii()
  match text.words().list() {
    ["map" | "m"] => :map
    ["help" | "?"] => :help
    ["quit"] => :quit
    else => none
  }
}

expect parse(" MAP ") == :map
expect parse("map please") is none
expect parse([0xff]) is none
