// A decision is a judged mark and the signatures on it. The parts of this module have the five
// changes that can be made to one, the rules that those keep, and the saving.
part decisions/changes, decisions/rules, decisions/saving

import error
import sql { Row }
import server/db { Tx }
import server/db_group
import ./access { Official, Role }
import ./judging { Mark, Terms }
import ./steps { Action, ListChange, Signings, Step }
import ./wording { Reason }

// The mark as it now stands. A signer names the revision that they've read.
pub data Revision is Row { mark: Mark, revision: Int }

pub type Capacity = entered | countersigned
pub Capacity is Row

pub data Signature is Row { capacity: Capacity, signed_at: Moment }

// The signatures are keyed by their officials' ids, so one official can't have two.
pub type Decision { current: Revision? = none, signatures: Map<Text, Signature> = Map() }

// Who is changing a decision, and when. `disabled` has the role of each of the meet's disabled
// accounts, by id.
pub data Signer { id: Text, is_referee: Bool, now: Moment, disabled: Map<Text, Role> }

// Someone who forgets their password is disabled, and comes back under a new account. An official
// is invited again, and so never as a referee. A referee may come back as anyone.
spec fn may_have_been(signer: Signer, id: Text) -> Bool {
  signer.disabled.get(id) is some(role) and (role == :referee or not signer.is_referee)
}

fn Decision.is_valid(self) -> Bool {
  if @current is none { @signatures.is_empty() } else { 1 <= @signatures.size <= 2 }
}

fn Decision.is_certified(self) -> Bool { @current is not none and @signatures.size >= 2 }
