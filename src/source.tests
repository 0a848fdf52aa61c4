import system { FakeDisk }

with Fs, Disk, FileInfo, FileControl = FakeDisk.new()

test "a source is split into lines, whatever its encoding" {
  Fs.files["project/lib/a.c"] = concat(["\u{feff}one\r\n\nthree ", [u8(0xff)], "\n"])
  expect read("project", "lib/a.c") == :lines(["one", "", "three \u{fffd}"])
}

test "a source that can't be read has a reason" {
  Fs.files["project/lib/a.c"] = []
  Fs.files["secret"] = []
  expect read("project", "b.c") is :unreadable(reason) and reason.contains("no such file")
  expect read("project", "lib") == :unreadable("it isn't a file")
  expect read("project", "../secret") is :unreadable(_)
}
