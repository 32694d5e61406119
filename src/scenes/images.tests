// The layers that several scenes use, and the trees that they give.
import ../archives { archive, file, hard_link, symlink }

pub const base =
  archive([file("etc/key", "SECRET"), file("bin/tool", "TOOL"), file("etc/motd", "OLD")])

pub const update = archive([
  file("etc/.wh.key"),
  hard_link("bin/alias", "bin/tool"),
  file("bin/.wh.tool"),
  file("etc/motd", "HELLO"),
  file("etc/issue", "HELLO"),
])

// The tree that `base` and `update` give.
pub const app_tree = "bin/ bin/alias=TOOL etc/ etc/issue=HELLO etc/motd=HELLO"

pub const first_layer = archive([
  file("bin/tool", "program"),
  hard_link("bin/alias", "bin/tool"),
  file("etc/conf", "one"),
  file("etc/key", "secret"),
])

pub const second_layer = archive([file("etc/conf", "two!"), file("etc/.wh.key")])
pub const v1_tree = "bin/ bin/alias=program bin/tool=program etc/ etc/conf=one etc/key=secret"
pub const v2_tree = "bin/ bin/alias=program bin/tool=program etc/ etc/conf=two!"

pub const one_file = archive([file("f", "new")])

pub const lib = symlink("lib", "usr")

pub const linked_entries: List<List<u8>> = [
  file("usr/key", "secret"),
  file("usr/tool", "tool"),
  lib,
]

pub const linked = archive(linked_entries)
