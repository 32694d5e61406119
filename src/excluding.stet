// Takes the names that a host doesn't want out of a plan.
import system
import ./client { Plan }
import ./layer { top }
import ./nesting { is_below, is_rooted, parent_of }
import ./piece { Piece }
import ./sources { Sources, survives }
import ./tree { Survivor }

// A name below the top, spelled as in a plan.
pub type Excluded { name: Text }

pub Excluded is Shown, FromText {
  misfit = "must be a path below the top of the tree, without .. as a part"

  fn text(self) -> Text { @name }

  fn read(text: Str) -> Excluded? {
    name = layer.normalize(text) catch _ { return none }
    if name == top { none } else { Excluded { name } }
  }
}

pub fn names_of(excluded: [Excluded]) -> Set<Text> { Set.of(excluded.map(each => each.name)) }

pub data Misspelled { name: Text }

pub Misspelled is Shown {
  fn text(self) -> LogLine { "the plan's name {@name} isn't spelled as --exclude needs" }
}

pub spec fn is_excluded(name: Str, excluded: Set<Text>) -> Bool {
  any other in excluded { name == other or is_below(name, other) }
}

// Each survivor keeps its node and the names that aren't excluded, and goes if there are none.
pub spec fn is_rest_of(kept: [Survivor], whole: [Survivor], excluded: Set<Text>) -> Bool {
  survivor = whole.last() else return kept.is_empty()
  names = survivor.names.filter(name => not is_excluded(name, excluded))
  if names.is_empty() { return is_rest_of(kept, whole[..whole.size - 1], excluded) }
  kept.last() is some(rest)
    and rest.names == names
    and rest.node == survivor.node
    and is_rest_of(kept[..kept.size - 1], whole[..whole.size - 1], excluded)
}

pub spec fn has_none_of(survivors: [Survivor], excluded: Set<Text>) -> Bool {
  every survivor in survivors {
    every name in survivor.names { not is_excluded(name, excluded) }
  }
}

pub fn leave_out(take plan: Plan, excluded: Set<Text>) -> Plan {
  claim if excluded.is_empty() { succeeds and identical(result, old plan) }
  claim if succeeds { has_none_of(result.survivors, excluded) }
  claim if succeeds and not excluded.is_empty() {
    is_rest_of(result.survivors, (old plan).survivors, excluded)
  }

  // A piece that a remaining file has comes from where it did, and the others are dropped.
  claim if succeeds and not excluded.is_empty() {
    every part: Piece {
      if survives(part, result.survivors) {
        result.local.get(part) == (old plan).local.get(part)
          and result.remote.count_of(part) == (old plan).remote.count_of(part)
      } else {
        not result.local.has(part) and not result.remote.has(part)
      }
    }
  }

  if excluded.is_empty() { return plan }

  plan.survivors = kept_survivors(plan.survivors, excluded)
  needed = Sources.of(plan.survivors, () => {})
  plan.local.retain((part, _) => needed.places.has(part))
  plan.remote.retain(part => needed.places.has(part))
  plan
}

fn kept_survivors(survivors: [Survivor], excluded: Set<Text>) -> List<Survivor> {
  claim if succeeds {
    is_rest_of(result, survivors, excluded) and has_none_of(result, excluded)
  }

  var kept = List<Survivor>()
  for survivor in survivors {
    names = kept_names(survivor.names, excluded)
    if not names.is_empty() { kept.push(Survivor { names, node: survivor.node }) }
  }

  kept
}

fn kept_names(names: [Text], excluded: Set<Text>) -> List<Text> {
  claim if succeeds {
    result == names.filter(name => not is_excluded(name, excluded))
  }

  var kept = List<Text>()
  for name in names {
    if not is_normal(name) { fail Misspelled { name } }
    if not is_within(name, excluded) { kept.push(name) }
  }

  kept
}

// The builder accepts other spellings of a name, by which a server could bring in an excluded one.
fn is_normal(name: Str) -> Bool {
  claim if result { is_rooted(name) }

  on_disk = system.decode_file_name(system.raw_name_bytes(name))
  (layer.normalize(on_disk) == name) catch _ { false }
}

// Looks up each folder above the name, so that a long list costs no more than a short one.
fn is_within(name: Str, excluded: Set<Text>) -> Bool {
  proved require is_rooted(name)
  claim result == is_excluded(name, excluded)

  var at: Str = name
  while not excluded.has(at) {
    if at == top { return false }
    at = parent_of(at)
  }

  true
}
