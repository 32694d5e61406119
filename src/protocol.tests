import system { FileTime }
import ./attributes { Attributes }
import ./node { Node }

test "any name and time cross the wire unchanged, in one line" (
  name: List<u8>,
  seconds: Int,
  kind: node.Kind,
) {
  details = Attributes { mode: 0, user: 0, group: 0, modified: FileTime.from_seconds(seconds, 1) }
  reply = Reply.make(Survivor {
    names: [system.decode_file_name(name)],
    node: Node { kind, attributes: details },
  })

  expect reply.line().lines().map(line => json.decode<Reply>(line)) == [reply]
}
