import system { FakeDisk }

with Fs, Disk, FileInfo, FileControl = FakeDisk.new()

type Count = Int where 0 <= it <= 20
type Step = add(Count) | make_room | remove(Count)

test "bytes come out as they went in, and it's only full with all of its chunks" (
  steps: List<Step>,
) {
  var backlog = Backlog(".", 4, 3), expected = List<u8>(), added = 0
  for step in steps {
    match step {
      :add(count) => {
        bytes = List.filled_by(count, i => u8.wrap(added + i))
        backlog.add(bytes)
        expected.extend(bytes)
        added += count
      }
      :make_room => {
        has_room = backlog.make_room()
        expect if has_room { backlog.back.size < 4 } else { expected.size > 4 * 3 }
        if backlog.file is some(file) { expect file.size() <= 4 * 3 }
      }
      :remove(count) => {
        size = min(count, expected.size)
        backlog.load(count)
        expect backlog.loaded().first_items(count) == expected[..size]
        backlog.skip(size)
        expected.remove_range(0, size)
      }
    }
  }

  backlog.load(added + 1)
  expect backlog.loaded() == expected
  expect backlog.file is none
}

test "no byte is lost if the disk fails" {
  var backlog = Backlog(".", 4, 3)
  backlog.add("abcdefghij")
  simulate(() => {
    _ = backlog.make_room() catch _ {}
  })

  backlog.load(20)
  expect backlog.loaded() == "abcdefghij"
}
