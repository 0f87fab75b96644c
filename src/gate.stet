// Decides whether a new helper may take over, from its audit and the journal as it is right now.
import ./graves { Expectation, Mark, SavedSearch }
import ./register { Register }

// What a helper says of itself: how far it had come, and whether each search found its grave then.
pub data Audit { mark: Mark, found: Map<SavedSearch, Bool> }

// An audit is `outdated` if there have been edits or new saved searches since it was asked for.
pub type Verdict = take_over | outdated | refuse

pub fn judge(register: Register, audit: Audit) -> Verdict {
  if audit.mark != register.mark() { return :outdated }
  if register.searches.any((search, _) => not audit.found.has(search)) { return :outdated }
  if register.searches.any((search, required) => required and not audit.found[search]) {
    return :refuse
  }

  :take_over
}

// Returns the saved searches that didn't find their graves.
pub fn misses(register: Register, audit: Audit) -> List<Expectation> {
  register.searches.filter_map((search, required) => {
    if audit.found.get(search) == false { Expectation { search, required } } else { none }
  })
}
