import system { FakeDisk }
import ./adding
import ./archives { archive, entry, file, hard_link, symlink }

with Fs, Disk, FileInfo, FileControl = FakeDisk.new()

// Loads two images that share this layer into a cache of about 1 MB.
fn has_room_for_two(entries: [List<u8>]) -> Bool {
  images = Store { folder: "store" }
  io.save("layer.tar", archive(entries))
  io.save("empty.tar", archive([]))
  first = adding.add_image(images, "first", ["layer.tar"])
  _ = adding.add_image(images, "second", ["layer.tar", "empty.tar"])
  with Loaded = Cache { images: Lru.new(max_images, max_weight / 500) } {
    _ = find(images, "first")
    expect Loaded.get(first) is not none
    _ = find(images, "second")
    Loaded.get(first) is not none
  }
}

test "two images of over 600 KB don't both fit in 1 MB, whatever takes up the room" {
  long = ("n".repeat(249) + "/").repeat(12)
  entries: List<List<u8>> = each(
    [entry('L', "", "a/".repeat(800) + "b"), file("cut")],
    [entry('x', "", "600028 SCHILY.xattr.user.k={"v".repeat(600_000)}\n"), file("a")],
    List.filled_by(200, at => entry('K', "", long) + symlink("{at}", "cut")),
    [file("a")] + List.filled_by(200, at => entry('L', "", "{long}{at}") + hard_link("cut", "a")),
    List.filled_by(1500, at => file("{at}", "{at}")),
  )

  expect not has_room_for_two(entries)
}

test "two images of about 400 KB both fit in 1 MB" {
  expect has_room_for_two(List.filled_by(900, at => file("{at}", "{at}")))
}

test "a request that's out of time stops matching pieces" {
  images = Store { folder: "store" }
  io.save("layer.tar", archive([file("a", "A")]))
  _ = adding.add_image(images, "app", ["layer.tar"])
  with Loaded = Cache.new() {
    loan = find(images, "app")
    tasks.limit_waits(1s, () => {
      _ = tasks.sleep(2s)
      expect sources_on_host(images, loan.image.value, []) fails Refusal.busy
    })
  }
}
