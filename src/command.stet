// Works out what a typed line means.

pub type Command = choose(Int) | blank | sleep | help | quit | unknown

const between_words = ascii_set_where(c => not c.is_letter())

pub fn parse(line: Str) -> Command {
  if line.is_blank() { return :blank }
  if line.trim().to_int() is some(number) { return :choose(number) }

  lowered = line.lower_ascii()
  words = lowered.split_in(between_words).filter(word => not word.is_empty())
  match words {
    ["sleep" | "bed" | "next" | "goodnight"] | ["go", "to", "sleep" | "bed"] => :sleep
    ["help"] => :help
    ["quit" | "exit"] => :quit
    else => :unknown
  }
}
