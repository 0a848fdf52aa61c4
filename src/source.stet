// The source files that a listing describes.
import io

// A file that can't be read doesn't stop the explorer, since the listing is still of use.
pub type Source = lines(List<Text>) | unreadable(reason: Text)

pub fn Source.of(contents: [u8]) -> Source {
  :lines(contents.utf8_lossy().trim_prefix("\u{feff}").lines().map(line => Text(line)))
}

// `name` comes from the listing, so neither it nor a link can lead out of `folder`.
pub fn read(folder: Path, name: Str) -> Source {
  // It opens only this path, which `inside` has marked so that a link can't leave the folder.
  claim before io.stat(opened) { folder.inside(name) is some(inside) and opened == inside }
  claim before io.read(opened, _) { folder.inside(name) is some(inside) and opened == inside }
  claim never uses files except [io.stat, io.read]

  path = folder.inside(name) else return :unreadable("it isn't a path inside the source folder")
  {
    // Reading a named pipe could wait forever.
    if io.stat(path) is some(found) and found.kind is not :file {
      return :unreadable("it isn't a file")
    }

    Source.of(io.read(path))
  } catch e {
    :unreadable(e.unquoted())
  }
}

pub fn Source.line_count(self) -> Size {
  match self {
    :lines(lines) => lines.size
    :unreadable(_) => 0
  }
}

pub fn Source.line(self, index: Size) -> Str? {
  :lines(lines) = self else return none
  try lines.get(index)
}
