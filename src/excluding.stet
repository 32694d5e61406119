// Takes the names that a host doesn't want out of a plan.
import system
import ./client { Plan }
import ./layer { top }
import ./nesting { parent_of }
import ./sources { Sources }
import ./tree { Survivor }

// A name below the top, spelled as in a plan.
pub type Excluded { pub readonly name: Text }

pub Excluded is Shown, FromText {
  misfit = "must be a path below the top of the tree, without .. as a part"

  fn text(self) -> Text { @name }

  fn read(text: Str) -> Excluded? {
    name = layer.normalize(text) catch _ { return none }
    if name == top { none } else { Excluded { name } }
  }
}

pub data Misspelled { name: Text }

pub Misspelled is Shown {
  fn text(self) -> LogLine { "the plan's name {@name} isn't spelled as --exclude needs" }
}

pub fn leave_out(take plan: Plan, excluded: [Excluded]) -> Plan {
  if excluded.is_empty() { return plan }

  plan.survivors = kept_survivors(plan.survivors, Set.of(excluded.map(each => each.name)))
  needed = Sources.of(plan.survivors, () => {})
  plan.local.retain((part, _) => needed.places.has(part))
  plan.remote.retain(part => needed.places.has(part))
  plan
}

fn kept_survivors(survivors: [Survivor], unwanted: Set<Text>) -> List<Survivor> {
  var kept = List<Survivor>()
  for survivor in survivors {
    for name in survivor.names {
      if not is_normal(name) { fail Misspelled { name } }
    }

    names = survivor.names.filter(name => not is_within(name, unwanted))
    if not names.is_empty() { kept.push(Survivor { names, node: survivor.node }) }
  }

  kept
}

// The builder accepts other spellings of a name, by which a server could bring in an excluded one.
fn is_normal(name: Str) -> Bool {
  on_disk = system.decode_file_name(system.raw_name_bytes(name))
  (layer.normalize(on_disk) == name) catch _ { false }
}

// Looks up each folder above the name, so that a long list costs no more than a short one.
fn is_within(name: Str, unwanted: Set<Text>) -> Bool {
  var at: Str = name
  while not unwanted.has(at) {
    if at == top { return false }
    at = parent_of(at)
  }

  true
}
