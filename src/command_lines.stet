// Works out which program a process is running, and what a wrapper's arguments set.
import ./descriptions { Description, Role }

pub data Invocation { program: Text, arguments: List<Text> }

// A script shows in /proc as its interpreter, with the script's path among the arguments. An
// option's letter may bring code, a value in this word or the next, or a value in this word alone.
table Interpreter | is_shell: Bool | code_letters: Str | value_letters: Str | joined_letters: Str {
  sh              | true           | "cs"              | "o"                | ""
  ash             | true           | "cs"              | "o"                | ""
  dash            | true           | "cs"              | "o"                | ""
  ksh             | true           | "cs"              | "o"                | ""
  zsh             | true           | "cs"              | "o"                | ""
  bash            | true           | "cs"              | "oO"               | ""
  python          | false          | "c"               | "WX"               | ""
  perl            | false          | "eE"              | "I"                | "CDFMimx:"
  ruby            | false          | "e"               | "CEIr"             | "FKix:"
  node            | false          | "ep"              | "Cr"               | ""
  php             | false          | "r"               | "cd"               | ""
}

// No two interpreters give one of these names different meanings.
const long_code_options: List<Text> = ["--eval", "--print", "--run"]

const long_value_options: List<Text> = [
  "--check-hash-based-pycs", "--conditions", "--define", "--disable", "--enable", "--encoding",
  "--env-file", "--experimental-loader", "--import", "--init-file", "--loader", "--php-ini",
  "--rcfile", "--require",
]

// Returns the script that the process runs, or else its own program. `name` is the kernel's name
// for the process.
pub fn invocation(words: [Text], name: Str = "") -> Invocation? {
  first = try words.first()

  // A #! line puts its program, and at most one option, before the path of the script.
  if not name.is_empty() and not is_named(first, name) {
    for at in 1..min(words.size, 3) {
      is_path = words[at].has('/') and not words[at].starts_with("-")
      if is_path and is_named(words[at], name) { return starting_at(words, at) }
    }
  }

  interpreted(file_name(first), words) else starting_at(words, 0)
}

// The kernel names a process after the file that it was asked to run, cut to 15 bytes.
pub fn is_named(path: Str, name: Str) -> Bool { file_name(path).first_bytes(15) == name }

fn starting_at(words: [Text], at: Int) -> Invocation {
  require 0 <= at < words.size

  Invocation { program: file_name(words[at]), arguments: words[at + 1..] }
}

fn file_name(path: Str) -> Str { path.cut_last('/').1 else path }

fn interpreted(program: Str, words: [Text]) -> Invocation? {
  interpreter = try Interpreter.from_name(program.trim_chars(version_characters))
  var at = 1
  while words.get(at) is some(word) {
    is_option = word.starts_with("-") or (interpreter.is_shell and word.starts_with("+"))
    if not is_option { return starting_at(words, at) }
    if interpreter == :python and word.starts_with("-m") and word != "-m" {
      return Invocation { program: word[2..], arguments: words[at + 1..] }
    }

    at += 1 + (try interpreter.values_after(word))
  }

  none
}

// Returns how many of the next words belong to this option, or none if it means there's no script.
fn Interpreter.values_after(self, option: Str) -> Size? {
  // Outside a shell, this reads the code from standard input.
  if option == "-" and not @is_shell { return none }
  if option.starts_with("--") {
    if long_code_options.has(option.cut('=').0) { return none }
    return if long_value_options.has(option) { 1 } else { 0 }
  }

  letters = option.bytes[1..]
  if @is_shell {
    if letters.any(letter => @code_letters.has(letter)) { return none }
    return letters.count(letter => @value_letters.has(letter))
  }

  for index, letter in letters {
    if @code_letters.has(letter) { return none }
    if @joined_letters.has(letter) { break }
    if @value_letters.has(letter) {
      return if index == letters.size - 1 { 1 } else { 0 }
    }
  }

  0
}

const version_characters = ascii_set("0123456789.")

// Why a wrapper's settings aren't known. Guessing could put a deadline in the wrong place.
pub type Unreadable = unknown_option(Text) | no_value(Role) | bad_value(Role, Text) | retitled

Unreadable is Shown {
  fn text(self) -> Text {
    match self {
      :unknown_option(name) => "its option {name} isn't described"
      :no_value(role) => "its {role.name} is missing"
      :bad_value(role, value) => "its {role.name} can't be \"{value}\""
      :retitled => "its command line has been given another name"
    }
  }
}

// Returns the text that each role was given, or its default. It reads as getopt_long does, and
// stops at the wrapped command, whose options aren't the wrapper's.
pub fn settings(description: Description, arguments: [Text]) -> Map<Role, Text> {
  var given = Map<Role, Text>()
  for role in Role.all {
    if description.defaults.get(role.name) is some(value) { given[role] = value }
  }

  names = description.option_names()
  var operand_count = 0, takes_options = true, awaited: Role? = none
  for word in arguments {
    if awaited.take() is some(role) {
      given[role] = word
    } else if takes_options and word == "--" {
      takes_options = false
    } else if takes_options and word.starts_with("-") and word != "-" {
      awaited = read_option(names, word, edit given)
    } else {
      role = description.operands.get(operand_count) else break
      given[role] = word
      operand_count += 1
    }
  }

  if awaited is some(role) { fail Unreadable.no_value(role) }
  for role in description.operands[operand_count..] {
    if role != :other and not given.has(role) { fail Unreadable.no_value(role) }
  }

  given
}

// Returns the option's role if its value is the next word.
fn read_option(names: [(Text, Role)], word: Str, edit given: Map<Role, Text>) -> Role? {
  (name, joined) = word.cut('=')
  if name.size > 2 and option_role(names, name) is some(role) {
    if role.takes_value and joined is none { return role }
    given[role] = joined else ""
    return none
  }

  if word.starts_with("--") { fail Unreadable.unknown_option(name) }

  var rest = word[1..]
  for letter in word[1..].chars {
    role = option_role(names, "-{letter}") else fail Unreadable.unknown_option("-{letter}")
    rest = rest[letter.utf8_size()..]
    if role.takes_value and rest.is_empty() { return role }
    given[role] = if role.takes_value { rest } else { "" }
    if role.takes_value { break }
  }

  none
}

// A name with two dashes may be cut short, if that leaves no doubt about its role.
fn option_role(names: [(Text, Role)], name: Str) -> Role? {
  if names.first_where(each => each.0 == name) is some((_, role)) { return role }
  if not name.starts_with("--") { return none }

  longer = names.filter(each => each.0.starts_with(name))
  (_, role) = try longer.first()
  if longer.all(each => each.1 == role) { role } else { none }
}
