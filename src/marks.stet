// What's said beside one of a name's candidates. Every pane gets its marks from here, and draws
// them by `rows.mark_runs`.
import ./listing { DefinitionId, UseId }
import ./resolved { Basis, Meaning, Resolved }

// Which of an ambiguous name's candidates something is, counting from 1.
pub data Ambiguity { number: Int, count: Size }

pub data Marks { basis: Basis = :found, is_implicit: Bool = false, ambiguity: Ambiguity? = none }

// Returns the marks of the one at this position, where `candidates` has all that `meaning` allows.
pub fn Marks.new(
  resolved: Resolved,
  meaning: Meaning,
  is_implicit: Bool,
  candidates: [DefinitionId],
  at: Size,
) -> Marks {
  count = candidates.size
  ambiguity = if count > 1 { Ambiguity { number: at + 1, count } } else { none }
  Marks { basis: resolved.basis(meaning, candidates[at]), is_implicit, ambiguity }
}

// Returns the marks of one of a use's candidates.
pub fn Marks.of_use(resolved: Resolved, use: UseId, meant: DefinitionId) -> Marks {
  meaning = resolved.meanings[use]
  candidates = resolved.candidates(meaning)
  at = candidates.find(meant) else panic("a link is to a candidate")
  Marks.new(resolved, meaning, resolved.listing.uses[use].role is :implicit, candidates, at)
}
