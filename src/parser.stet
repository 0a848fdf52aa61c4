// Reads the text of a listing. README.md describes the format.
import ./listing {
  Definition, DefinitionId, FileId, Import, Imported, Kind, LineNumber, Listing, Location, Scope,
  ScopeId, Use,
}

pub table Problem   | message: LogLine {
  not_utf8          | "this line isn't UTF-8 text"
  unknown_word      | "expected module, type, function, variable, scope, entry, dotted, extends, implicit, import or use"
  bad_module        | "expected `module NAME PATH`"
  bad_name_and_line | "expected a name and a line number"
  bad_variable      | "expected `variable NAME of TYPE LINE`"
  bad_import        | "expected `import [NAME from] MODULE [as ALIAS] LINE` or `import * from MODULE LINE`"
  extra_words       | "expected nothing after `scope`, `entry`, `dotted` or `implicit`"
  bad_name          | "a name can't be *, and only a use, a parent or a TYPE can have dots, between its names"
  bad_line_number   | "expected a line number, from 1 up"
  bad_path          | "a path has to be relative, and no part of it can be empty, . or .."
  outside_module    | "this has to be indented under a module"
  stray_dotted      | "`dotted` has to be directly inside a type"
  stray_extends     | "`extends` has to be directly inside a type"
  stray_implicit    | "`implicit` has to be directly inside a function that's directly inside a type"
  nested_module     | "a module can't be indented"
  bad_indent        | "this isn't indented like the other lines of any open scope"
  tab_indent        | "indent with spaces, not tabs"
}

pub data InvalidListing { line_number: Int, problem: Problem }

// A scope whose lines are still being read. Its first line settles `inner_indent`.
type OpenScope { id: ScopeId, file: FileId, indent: Size, inner_indent: Size? = none }

type Parser {
  listing: Listing = Listing {},
  file_ids: Map<Text, FileId> = Map(),
  open: List<OpenScope> = [],
}

pub fn parse(contents: [u8]) -> Listing {
  var parser = Parser {}
  for index, line in (contents.strip_prefix("\u{feff}") else contents).split('\n').list() {
    parser.read_line(line) catch problem { fail InvalidListing { line_number: index + 1, problem } }
  }

  parser.listing
}

fn Parser.read_line(edit self, bytes: [u8]) {
  line = bytes.utf8() else fail Problem.not_utf8
  content = line.trim()
  if content.is_empty() or content.starts_with("#") { return }

  indent = line.skip(0, " ")
  if line[indent] == '\t' { fail Problem.tab_indent }

  (keyword, rest) = first_word(content)
  if keyword == "module" {
    if indent > 0 { fail Problem.nested_module }
    return @read_module(rest)
  }

  around = @scope_at(indent)
  words = rest.words().list()
  match keyword {
    "type" => @read_definition(:type, words, around, indent)
    "function" => @read_definition(:function, words, around, indent)
    "variable" => @read_variable(words, around, indent)
    "import" => @listing.imports.push(parse_import(words, around))
    "use" => @listing.uses.push(parse_use(words, around))
    "extends" => @read_extends(words, around)
    "scope" | "entry" | "dotted" | "implicit" if not words.is_empty() => fail Problem.extra_words
    "scope" => _ = @open_scope(around.id, @listing.scopes[around.id].owner, around.file, indent)
    "entry" => @listing.definitions[@listing.scopes[around.id].owner].is_entry = true
    "dotted" => @read_dotted(around.id)
    "implicit" => @read_implicit(around.id)
    else => fail Problem.unknown_word
  }
}

fn Parser.read_dotted(edit self, scope: ScopeId) {
  if not @listing.is_body_of(:type, scope) { fail Problem.stray_dotted }
  @listing.scopes[scope].is_dotted = true
}

fn Parser.read_extends(edit self, words: [Str], around: OpenScope) {
  if not @listing.is_body_of(:type, around.id) { fail Problem.stray_extends }

  outer = @listing.scopes[around.id].parent else panic("a type is in a scope")
  @listing.uses.push(Use { ..parse_use(words, around), role: :extends(outer) })
  @listing.scopes[around.id].has_extends = true
}

fn Parser.read_implicit(edit self, scope: ScopeId) {
  is_in_type = @listing.scopes[scope].parent is some(outer) and @listing.is_body_of(:type, outer)
  if not is_in_type or not @listing.is_body_of(:function, scope) { fail Problem.stray_implicit }
  @listing.definitions[@listing.scopes[scope].owner].is_implicit = true
}

// Closes the scopes that end before a line with this indent, and returns the one that it's in.
fn Parser.scope_at(edit self, indent: Size) -> OpenScope {
  while @open.last() is some(inner) and inner.indent >= indent { _ = @open.pop() }

  edit around = @open.last() else fail Problem.outside_module
  if around.inner_indent is some(expected) and indent != expected { fail Problem.bad_indent }
  around.inner_indent = indent
  around
}

fn Parser.open_scope(
  edit self,
  parent: ScopeId?,
  owner: DefinitionId,
  file: FileId,
  indent: Size,
) -> ScopeId {
  id = ScopeId(@listing.scopes.size)
  @listing.scopes.push(Scope { parent, owner })
  @open.push(OpenScope { id, file, indent })
  id
}

fn Parser.read_module(edit self, rest: Str) {
  (word, path) = first_word(rest)
  if path.is_empty() { fail Problem.bad_module }
  if path.split('/').any(part => part is "" | "." | "..") { fail Problem.bad_path }

  name = plain_name(word)
  file = @file_id(path)
  @open.clear()

  // A module that's named again carries on in another file, as a Go package does.
  if @listing.modules.get(name) is some(known) {
    body = @listing.definitions[known].body else panic("a module has a body")
    return @open.push(OpenScope { id: body, file, indent: 0 })
  }

  id = DefinitionId(@listing.definitions.size)
  body = @open_scope(none, id, file, 0)
  location = Location { file, line: 1 }
  @listing.definitions.push(Definition { name, kind: :module, location, scope: none, body })
  @listing.modules[name] = id
}

fn Parser.file_id(edit self, path: Str) -> FileId {
  if @file_ids.get(path) is some(known) { return known }

  id = FileId(@listing.files.size)
  @listing.files.push(path)
  @file_ids[path] = id
  id
}

fn Parser.read_definition(edit self, kind: Kind, words: [Str], around: OpenScope, indent: Size) {
  [word, line] = words else fail Problem.bad_name_and_line
  name = plain_name(word)
  location = parse_location(line, around)
  id = DefinitionId(@listing.definitions.size)
  body = if kind is :variable { none } else { @open_scope(around.id, id, around.file, indent) }
  @listing.definitions.push(Definition { name, kind, location, scope: around.id, body })
}

fn Parser.read_variable(edit self, words: [Str], around: OpenScope, indent: Size) {
  if words is not [_, "of", ..] { return @read_definition(:variable, words, around, indent) }

  [name, _, type_name, line] = words else fail Problem.bad_variable
  @listing.variable_types[DefinitionId(@listing.definitions.size)] = dotted_name(type_name)
  @read_definition(:variable, [name, line], around, indent)
}

fn parse_use(words: [Str], around: OpenScope) -> Use {
  [name, line] = words else fail Problem.bad_name_and_line
  Use { name: dotted_name(name), scope: around.id, location: parse_location(line, around) }
}

fn parse_import(words: [Str], around: OpenScope) -> Import {
  line = words.last() else fail Problem.bad_import
  (module, imported) = match words[..words.size - 1] {
    ["*", "from", module] => (module, Imported.every_member)
    [name, "from", module] => (module, member_as(name, name))
    [name, "from", module, "as", alias] => (module, member_as(name, alias))
    [module] => (module, Imported.whole_module(plain_name(module)))
    [module, "as", alias] => (module, Imported.whole_module(plain_name(alias)))
    else => fail Problem.bad_import
  }

  location = parse_location(line, around)
  Import { module: plain_name(module), imported, scope: around.id, location }
}

fn member_as(name: Str, alias: Str) -> Imported { :member(plain_name(name), plain_name(alias)) }

fn plain_name(word: Str) -> Str {
  if word is "" | "*" or word.has('.') { fail Problem.bad_name }
  word
}

fn dotted_name(word: Str) -> Str {
  for part in word.split('.') { _ = plain_name(part) }
  word
}

fn parse_location(word: Str, around: OpenScope) -> Location {
  number = word.parse_digits(10) else fail Problem.bad_line_number
  Location { file: around.file, line: LineNumber.of(number) else fail Problem.bad_line_number }
}

const blanks = ascii_set(" \t")

fn first_word(text: Str) -> (Str, Str) {
  end = text.find_in(blanks) else text.size
  (text[..end], text[end..].trim())
}
