import file_details
import system { FakeDisk }

with Fs, Disk, FileInfo, FileControl = FakeDisk.new()

test "a source is split into lines, whatever its encoding" {
  Fs.files["project/lib/a.c"] = concat(["\u{feff}one\r\n\nthree ", [u8(0xff)], "\n"])
  expect read("project", "lib/a.c") == :lines(["one", "", "three \u{fffd}"])
}

test "a source that can't be read has a reason" {
  Fs.files["project/lib/a.c"] = []
  Fs.files["secret"] = []
  expect read("project", "b.c") is :unreadable(reason) and reason.contains("no such file")
  expect read("project", "lib") == :unreadable("it isn't a file")
  expect read("project", "../secret") is :unreadable(_)
}

test "a link to a folder is followed only while it stays in the source folder" {
  Fs.files["project/lib/a.c"] = copy "public".bytes
  Fs.files["private/a.c"] = copy "secret".bytes
  file_details.make_symlink("lib", "project/inner")
  file_details.make_symlink(each("../private", "lib/../../private"), "project/outer")
  file_details.make_symlink("outer", "project/chained")
  expect read("project", "inner/a.c") == :lines(["public"])

  // The folder's path leads there, so it's the explorer that refuses.
  expect io.read_text("project/outer/a.c") == "secret"
  expect read("project", each("outer/a.c", "chained/a.c")) is :unreadable(_)
}
