// Who may do what. One team shares all of the records, so every account may read them.
import json { Json }
import server/http
import server/verbs

// A role includes those with a lower rank.
pub table Role | rank: Int {
  auditor      | 0
  recorder     | 1
  admin        | 2
}

pub Role is Json

// A handler's first parameter is one of these.
pub type Auditor = http.SignedIn<Text>
pub type Recorder = verbs.HasRole<Text, 1>
pub type Admin = http.Staff<Text>
