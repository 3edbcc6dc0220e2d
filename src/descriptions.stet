// What the user tells us about each kind of wrapper: its name, and what its arguments mean.
import json { Json }
import ./durations { Unit }

// What an option or an operand means. README.md explains each.
pub table Role | takes_value: Bool = true {
  timeout
  signal
  kill_after
  kill_at
  attempts
  retries
  delay
  backoff
  max_delay
  other
  child_only   | false
  flag         | false
}

Role is Json

// Which processes a wrapper signals. Each of these includes its child.
pub type Reach = descendants | own_group | child_group | child

pub data Description {
  program: ProgramName,
  options: Map<Text, Role> = Map(),  // A key lists an option's names, as in "-k --kill-after".
  operands: List<Role> = [],
  defaults: Map<Text, Text> = Map(),  // This and `units` are keyed by the name of a role.
  units: Map<Text, Unit> = Map(),
  zero_disables: Bool = false,
  reach: Reach = :descendants,
  passes_on_warnings: Bool = false,
  acts_as_gnu_timeout: Bool = false,
  clock_starts_with_child: Bool = false,
}

Description is Json

type ProgramName = Text where it.size > 0 and not it.has('/'), "has to be a name with no folder"

pub data Invalid { program: Text, reason: Text }

Invalid is Shown {
  fn text(self) -> Text { "{@program}: {@reason}" }
}

const built_in_json: [u8] = embed "built_in_wrappers.json"

pub fn built_in() -> List<Description> {
  parse(built_in_json) catch _ { panic("the built-in descriptions are invalid") }
}

pub fn parse(contents: [u8]) -> List<Description> {
  described = json.decode_strict<List<Description>>(contents)
  for description in described {
    if description.mistake() is some(reason) {
      fail Invalid { program: description.program, reason }
    }
  }

  described
}

fn Description.mistake(self) -> Text? {
  var seen = Set<Text>()
  for (name, _) in @option_names() {
    if not name.starts_with("-") or name is "-" | "--" or name.has('=') {
      return "\"{name}\" isn't an option's name"
    }

    if seen.has(name) { return "{name} is described twice" }
    seen.add(name)
  }

  if @operands.any(role => not role.takes_value) { return "an operand can't be a flag" }
  for name in @defaults.keys() + @units.keys() {
    if Role.from_name(name) is none { return "\"{name}\" isn't a role" }
  }

  if @has(:attempts) and @has(:retries) { return "it can't have both attempts and retries" }

  none
}

fn Description.has(self, role: Role) -> Bool {
  @options.values().has(role) or @operands.has(role) or @defaults.has(role.name)
}

pub fn Description.option_names(self) -> List<(Text, Role)> {
  var named = List<(Text, Role)>()
  for names, role in @options {
    for name in names.words() { named.push((name, role)) }
  }

  named
}

pub fn Description.unit(self, role: Role) -> Unit { @units.get(role.name) else :s }
