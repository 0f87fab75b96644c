// Decides whether a new helper may take over, from its audit and the journal as it is right now.
import ./graves { Mark, Miss, SavedSearch }
import ./register { Register }

// What a helper says of itself: how far it had come, and whether each search found its grave then.
pub data Audit { mark: Mark, found: Map<SavedSearch, Bool> }

// An audit is `outdated` if there have been edits or new saved searches since it was asked for.
pub type Verdict = take_over | outdated | refuse

// The helper has exactly the journal's edit position and record count, and has found the grave of
// every required search.
pub spec fn is_fit(register: Register, audit: Audit) -> Bool {
  audit.mark.position == register.position
    and audit.mark.records == register.graves.size
    and every search, required in register.searches {
      not required or audit.found.get(search) == true
    }
}

pub fn judge(register: Register, audit: Audit) -> Verdict {
  claim if result is :take_over { is_fit(register, audit) }

  // A fit helper that has tried every saved search is let in, however the optional ones went.
  claim if is_fit(register, audit)
      and every search, _ in register.searches { audit.found.has(search) } {
    result is :take_over
  }

  // A refusal always has a required search to blame.
  claim if result is :refuse {
    any search, required in register.searches { required and audit.found.get(search) == false }
  }

  if audit.mark != register.mark() { return :outdated }
  if register.searches.any((search, _) => not audit.found.has(search)) { return :outdated }
  if register.searches.any((search, required) => required and not audit.found[search]) {
    return :refuse
  }

  :take_over
}

// Returns the saved searches that didn't find their graves.
pub fn misses(register: Register, audit: Audit) -> List<Miss> {
  // Each says how its grave stands in the register: its surname, or that it's gone.
  claim every miss in result {
    audit.found.get(miss.search) == false
      and register.searches.get(miss.search) == miss.required
      and miss.surname == register.graves.get(miss.search.grave)?.surname
  }

  claim every search, _ in register.searches {
    if audit.found.get(search) == false { result.any(miss => miss.search == search) }
  }

  register.searches.filter_map((search, required) => {
    if audit.found.get(search) != false { return none }
    as_miss(register, search, required)
  })
}

// Returns every saved search, as it would be reported now if it were missed. That's for an audit
// whose answer comes after the register has moved on.
pub fn possible_misses(register: Register) -> List<Miss> {
  claim result.map(miss => miss.search) == register.searches.keys()
  claim every miss in result {
    register.searches.get(miss.search) == miss.required
      and miss.surname == register.graves.get(miss.search.grave)?.surname
  }

  register.searches.map((search, required) => as_miss(register, search, required))
}

fn as_miss(register: Register, search: SavedSearch, required: Bool) -> Miss {
  Miss { search, required, surname: register.graves.get(search.grave)?.surname }
}
