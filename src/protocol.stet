// What's said on the socket. Each request is a line of JSON, and gets one line in response.
import json { Json }
import ./changes { Change }
import ./graves { Edit, Expectation, Grave, Id, Mark, Miss, Name, SavedSearch }

// This includes the line ending.
pub const max_request_bytes = 4 << 20

// A search keeps its connection while it waits, even if its client has left. So searches may have
// only some of the connections, and the rest stay free for work that needs no helper. The
// coordinator's claims repeat these limits as numbers, to catch a change here.
pub const max_connections = 512
pub const max_waiting_searches = 448
pub const max_waiting_trial_searches = 16

pub type Request =
  | correct(Correct)
  | search(Search)
  | show(Show)
  | save_search(Expectation)
  | forget_search(SavedSearch)
  | rebuild(NewRules)
  | try_rules(NewRules)
  | cancel
  | report
  | rules(ReadRules)
  | status

pub Request is Json {
  tag = :member("op")
  try_rules as "try"
}

pub data Correct { edits: List<Edit> }
pub data Search { name: Name, trial: Bool = false }
pub data Show { id: Id }
pub data NewRules { rules: Text }
pub data ReadRules { trial: Bool = false }

// An ordinary search is sent without `trial`, so a daemon from before an upgrade still takes it.
pub Search is Json { omits_defaults = true }

pub type Response =
  | saved(Saved)
  | found(Found)
  | switched(Switched)
  | refused(Refused)
  | tried(Tried)
  | canceled
  | rules(RulesText)
  | status(Status)
  | error(Problem)

pub Response is Json { tag = :member("reply") }

// `unchanged` counts the puts whose graves were just like that already. They aren't edits.
pub data Saved { position: Int, records: Int, unchanged: Int = 0 }
pub Saved is Json { omits_defaults = true }

// The graves as they were after the edit at `position`.
pub data Found { position: Int, graves: List<Grave> }

// `missed` has the saved searches that don't find their graves under the new rules. `changes` is
// true of the graves at `changes_position`, which may be after the switch. Both are left out if
// three helpers failed to work them out.
pub data Switched {
  mark: Mark,
  missed: List<Miss>,
  changes: List<Change>? = none,
  changes_position: Int? = none,
}

pub data Refused { missed: List<Miss> }

// What a switch would have reported, when the daemon took the `try`.
pub data Tried { mark: Mark, missed: List<Miss>, changes: List<Change> }

// Exactly as it was given, comments and all.
pub data RulesText { rules: Text }

pub data Status {
  position: Int,
  records: Int,
  is_rebuilding: Bool,
  is_trying: Bool = false,
  saved_searches: List<Expectation>,
}

// A request that gets an error has changed nothing, unless its code is `outcome_unknown`.
pub data Problem { code: Code, message: Text }
pub type Code = invalid | not_found | busy | canceled | unavailable | outcome_unknown

pub fn problem(code: Code, message: Str) -> Response { :error(Problem { code, message }) }
