// Which names lie below which.
import ./layer { top }

pub spec fn is_below(name: Str, folder: Str) -> Bool { name.starts_with(folder + "/") }

pub spec fn is_rooted(name: Str) -> Bool { name == top or is_below(name, top) }

// The top is its own parent.
pub fn parent_of(name: Str) -> Str {
  proved require is_rooted(name)
  claim is_rooted(result) and (name == top or result.size < name.size)
  claim every folder: Text {
    is_below(name, folder) == (name != top and (folder == result or is_below(result, folder)))
  }

  if name == top { top } else { name.cut_last('/').0 }
}
