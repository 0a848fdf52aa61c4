// What the names on one line of source mean, and which words of it stand for them.
import ./mentions { Mention }
import ./resolved { Meaning, Resolved }

pub data NameOnLine {
  text: Text,
  meaning: Meaning,
  is_definition: Bool = false,
  is_implicit: Bool = false,
}

// How sure it is what a name means. The cases that most need the user's notice come first.
pub type Certainty = unsure | not_found | one | defined_here

pub fn NameOnLine.certainty(self) -> Certainty {
  if @is_definition { return :defined_here }
  if @meaning.guessed_name is not none or @meaning.overrides is not none { return :unsure }
  match @meaning.found.size {
    0 => :not_found
    1 => :one
    else => :unsure
  }
}

pub type LineNames {
  // A name that means the same thing twice on the line is here once.
  pub readonly names: List<NameOnLine>,

  // The last word of each name that's written. If several end alike, the least sure decides.
  pub readonly words: Map<Text, Certainty>,

  // The words' sizes, in order, so that a line with many words isn't searched for each.
  pub readonly sizes: List<Int>,
}

pub fn LineNames.new(resolved: Resolved, mentions: [Mention]) -> LineNames {
  names = Set.of(mentions.map(mention => name_of(resolved, mention))).keys()
  var words = Map<Text, Certainty>()
  for name in names {
    if name.is_implicit { continue }

    edit least = words.get_or_insert(name.text.cut_last('.').1 else name.text, name.certainty())
    if Int(name.certainty()) < Int(least) { least = name.certainty() }
  }

  sizes = Set.of(words.map((word, _) => word.size)).keys().sorted()
  LineNames { names, words, sizes }
}

fn name_of(resolved: Resolved, mention: Mention) -> NameOnLine {
  listing = resolved.listing
  match mention {
    :definition(id) => NameOnLine {
      text: listing.definitions[id].name,
      meaning: Meaning { found: [id] },
      is_definition: true,
    }
    :use(id) => NameOnLine {
      text: listing.uses[id].name,
      meaning: resolved.meanings[id],
      is_implicit: listing.uses[id].role is :implicit,
    }
    :import(index) => NameOnLine {
      text: listing.imports[index].written_name(),
      meaning: Meaning { found: resolved.imported[index] },
    }
  }
}
