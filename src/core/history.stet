// The record of each step that's taken on a trap's requests.
import ./units { Interval, Note }

pub type Step = requested | withdrawn | recommended | cleared | denied | granted

// What was done, and why.
pub data Entry { step: Step, days: Interval? = none, blockages: List<Text> = [], note: Note = "" }

// `by` is the account that made the change, and `request` is a request's id.
pub data Event { at: Moment, by: Text, request: Text, entry: Entry }
