import system { FakeDisk }
import ./adding
import ./archives { archive, entry, file }

with Fs, Disk, FileInfo, FileControl = FakeDisk.new()

// Loads two images that share this layer into a cache of about 1 MB.
fn has_room_for_two(entries: [List<u8>]) -> Bool {
  images = Store { folder: "store" }
  io.save("layer.tar", archive(entries))
  io.save("empty.tar", archive([]))
  first = adding.add_image(images, "first", ["layer.tar"])
  _ = adding.add_image(images, "second", ["layer.tar", "empty.tar"])
  with Loaded = Cache { images: Lru.new(max_images, max_weight / 500) } {
    _ = find(images, "first")
    expect Loaded.get(first) is not none
    _ = find(images, "second")
    Loaded.get(first) is not none
  }
}

test "two images that each have 640 KB of names don't both fit in 1 MB" {
  expect has_room_for_two([file("a")])
  expect not has_room_for_two([entry('L', "", "a/".repeat(800) + "b"), file("cut")])
}
