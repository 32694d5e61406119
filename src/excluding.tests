import system { FileTime }
import ./attributes { Attributes }
import ./digest { Digest }
import ./node { Node }

fn parsed(names: [Text]) -> Set<Text> {
  names_of(names.map(name => Excluded.read(name) else panic("these names are good")))
}

fn file(names: [Text], contents: [Str]) -> Survivor {
  attributes = Attributes { mode: 0o644, user: 7, group: 8, modified: FileTime.from_seconds(9) }
  Survivor { names, node: Node { kind: :file(contents.map(text => Piece.of(text))), attributes } }
}

test "a name has one meaning, however its slashes and dots are written" {
  written = each("", "/", "./", "/./") + each("usr/doc", "usr//doc", "usr/./doc") + each("", "/")
  expect Excluded.read(written)?.name == "./usr/doc"
}

expect Excluded.read(each("", "/", ".", "./", "//", "/./.", "..", "../a", "a/..", "a/../b")) is none
expect Excluded.read(".../..a/.b")?.name == "./.../..a/.b"

test "a file keeps its other names, and a piece stays while any file needs it" {
  place = sources.Place { layer: Digest.of("layer"), offset: 512 }
  plan = Plan {
    local: Map.of_pairs([(Piece.of("A"), place), (Piece.of("B"), place)]),
    remote: [Piece.of("C"), Piece.of("D")],
    survivors: [
      file(["./doc/a", "./x", "./y"], ["A"]),
      file(["./doc/b", "./doc/c"], ["B", "C", "D"]),
      file(["./z"], ["D"]),
    ],
  }

  expect leave_out(plan, parsed(["doc"])) == Plan {
    local: Map.of_pairs([(Piece.of("A"), place)]),
    remote: [Piece.of("D")],
    survivors: [file(["./x", "./y"], ["A"]), file(["./z"], ["D"])],
  }
}

type Part = a | ab | b
type Parts = List<Part> where 1 <= it.size <= 3

fn joined(parts: Parts) -> Text { parts.map(part => part.name).join("/") }

test "a name goes just if it begins with all of an excluded one's parts" (
  name: Parts,
  excluded: List<Parts>,
) {
  plan = Plan { survivors: [file(["./{joined(name)}"], [])] }
  kept = leave_out(plan, parsed(excluded.map(parts => joined(parts))))
  expect kept.survivors.is_empty() == excluded.any(parts => name.first_items(parts.size) == parts)
}

test "a hostile plan can't hide an excluded name by its spelling" {
  name = each(
    "usr/é",
    "/usr/é",
    "././usr/é",
    "./usr//é/a",
    "./usr/./é",
    "./a/../usr/é",
    "./usr/\u{10fec3}\u{10fea9}",
  )
  plan = Plan { survivors: [file(["./a", name], [])] }
  expect leave_out(plan, parsed(["usr/é"])) fails Misspelled { .. }
  expect leave_out(plan, Set()) == plan
}

test "no name that a layer can have counts as misspelled" (bytes: List<u8>) {
  written = system.decode_file_name(concat([bytes, each("", "\u{10feff}")]))
  name = layer.normalize(written) catch _ { return }
  expect is_normal(name)
}
