// A decision is a judged mark and the signatures on it. They're locked, changed and saved together,
// and `update` is the only way to write either. It records each change's step as it does.
import error
import sql { Row }
import server/db { Tx }
import server/db_group
import ./access { Official, Role }
import ./judging { Mark, Terms }
import ./steps { Action, ListChange, Reason, Signings, Step }

// The mark as it now stands. A signer names the revision that they've read.
pub data Revision is Row { mark: Mark, revision: Int }

pub type Capacity = entered | countersigned
pub Capacity is Row

pub data Signature is Row { capacity: Capacity, signed_at: Moment }

// The signatures are keyed by their officials' ids, so one official can't have two.
pub type Decision { current: Revision? = none, signatures: Map<Text, Signature> = Map() }

// Who is changing a decision, and when. `disabled` has the role of each of the meet's disabled
// accounts, by id.
pub data Signer { id: Text, is_referee: Bool, now: Moment, disabled: Map<Text, Role> }

// Someone who forgets their password is disabled, and comes back under a new account. An official
// is invited again, and so never as a referee. A referee may come back as anyone.
spec fn may_have_been(signer: Signer, id: Text) -> Bool {
  signer.disabled.get(id) is some(role) and (role == :referee or not signer.is_referee)
}

fn Decision.tables(edit self, edit tables: db_group.Tables) {
  tables.row("mark (id)", edit @current)
  tables.rows_by_text("signature (mark_id, official_id)", edit @signatures)
}

fn Decision.is_valid(self) -> Bool {
  if @current is none { @signatures.is_empty() } else { 1 <= @signatures.size <= 2 }
}

fn Decision.is_certified(self) -> Bool { @current is not none and @signatures.size >= 2 }

// Returns `change` if the mark is on the clerk's ordinary list.
fn Decision.if_listed(self, change: ListChange) -> ListChange? {
  if @is_certified() and @current?.mark.verdict == :eligible { change } else { none }
}

fn Signer.step(self, action: Action, on: Revision, list: ListChange?) -> Step {
  Step { action, official_id: @id, at: @now, revision: on.revision, list, mark: on.mark }
}

// Says that `signer` has just put `mark` forward, and that nobody else has signed it.
spec fn is_newly_entered(decision: Decision, signer: Signer, mark: Mark) -> Bool {
  decision.current is some(current)
    and current.mark == mark
    and decision.signatures.size == 1
    and decision.signatures.get(signer.id)
      == Signature { capacity: :entered, signed_at: signer.now }
}

// Whoever enters a mark is the first to sign it.
pub fn Decision.enter(edit self, signer: Signer, mark: Mark) -> Step {
  require @current is none
  claim is_newly_entered(self, signer, mark)

  first = Revision { mark, revision: 1 }
  @begin_revision(signer, first)
  signer.step(:entered, first, none)
}

// Any earlier signatures were for another mark, so they go.
fn Decision.begin_revision(edit self, signer: Signer, take revision: Revision) {
  @current = revision
  @signatures = Map()
  @signatures[signer.id] = Signature { capacity: :entered, signed_at: signer.now }
}

// `seen` is the revision that the signer has read.
pub fn Decision.countersign(edit self, signer: Signer, seen: Int) -> Step {
  claim succeeds
    == (old @current is some(current)
      and current.revision == seen
      and not (old @signatures).has(signer.id)
      and (old @signatures).size < 2
      and every id: Text {
        not ((old @signatures).has(id) and may_have_been(signer, id))
      })

  claim @current == old @current
  claim if succeeds {
    @signatures.has(signer.id) and @signatures.size == (old @signatures).size + 1
  }

  claim if succeeds {
    @signatures.get(signer.id) == Signature { capacity: :countersigned, signed_at: signer.now }
  }

  signed = @check_revision(seen)
  if @signatures.has(signer.id) {
    fail error.conflict("you've signed this decision already", code: "already_signed")
  }

  if @is_certified() {
    fail error.conflict("it's certified already", code: "already_certified")
  }

  if @signatures.any((id, _) => signer.disabled.get(id) == :referee) {
    fail error.forbidden(
      "its first signer is a disabled referee, so the mark must be corrected first"
    )
  }

  if not signer.is_referee and @signatures.any((id, _) => signer.disabled.has(id)) {
    fail error.forbidden("its first signer is disabled, so only a referee can countersign it")
  }

  @signatures[signer.id] = Signature { capacity: :countersigned, signed_at: signer.now }
  signer.step(:countersigned, signed, @if_listed(:added))
}

// Replaces the mark, which then needs a new countersignature.
pub fn Decision.correct(edit self, signer: Signer, seen: Int, mark: Mark, reason: Reason) -> Step {
  claim succeeds
    == (old @current is some(before)
      and before.revision == seen
      and (signer.is_referee or (old @signatures).size < 2))
  claim if succeeds { is_newly_entered(self, signer, mark) and not @is_certified() }
  claim if succeeds and old @current is some(before) {
    result.reason == reason
      and result.changed == steps.changed_fields(before.mark.entry, mark.entry)
  }

  replaced = @check_revision(seen)
  if @is_certified() and not signer.is_referee {
    fail error.forbidden("only a referee can correct a certified decision")
  }

  next = Revision { mark, revision: seen + 1 }
  step = Step {
    ..signer.step(:corrected, next, @if_listed(:removed)),
    reason,
    changed: steps.changed_fields(replaced.mark.entry, mark.entry),
  }

  @begin_revision(signer, next)
  step
}

pub fn Decision.withdraw(edit self, signer: Signer, seen: Int, reason: Reason) -> Step {
  claim succeeds == (signer.is_referee and old @current is some(before) and before.revision == seen)
  claim if succeeds {
    @current is none and @signatures.is_empty() and result.reason == reason
  }

  if not signer.is_referee { fail error.forbidden("only a referee can withdraw a mark") }
  withdrawn = @check_revision(seen)
  step = Step { ..signer.step(:withdrawn, withdrawn, @if_listed(:removed)), reason }
  self = Decision {}
  step
}

// Says that a decision is the newest revision in `history`, signed by just those who signed that
// revision, each as and when they did.
spec fn is_as_last_signed(decision: Decision, history: Signings) -> Bool {
  history.first() is some(last)
    and decision.current == Revision { mark: last.mark, revision: last.revision }
    and (every step in history {
      step.revision != last.revision or decision.signatures.has(step.official_id)
    })
    and every id, signature in decision.signatures {
      any step in history {
        step.revision == last.revision
          and step.official_id == id
          and step.at == signature.signed_at
          and (step.action == :countersigned) == (signature.capacity == :countersigned)
      }
    }
}

// Undoes a withdrawal. `terms` are those of the mark's event today.
pub fn Decision.restore(
  edit self,
  signer: Signer,
  seen: Int,
  reason: Reason,
  history: Signings,
  terms: Terms?,
) -> Step {
  claim succeeds
    == (signer.is_referee
      and old @current is none
      and history.first() is some(last)
      and last.revision == seen
      and judging.still_stands(last.mark, terms))
  claim if succeeds {
    is_as_last_signed(self, history) and result.action == :restored and result.reason == reason
  }

  if not signer.is_referee { fail error.forbidden("only a referee can restore a mark") }
  if @current is not none {
    fail error.conflict("the mark isn't withdrawn", code: "not_withdrawn")
  }

  withdrawn = last_signed(history)
  restored = withdrawn.current else fail error.not_found()
  if restored.revision != seen {
    fail error.conflict(
      "the mark was withdrawn at revision {restored.revision}",
      code: "stale_revision",
    )
  }

  judging.check_still_stands(restored.mark, terms)
  self = withdrawn
  Step { ..signer.step(:restored, restored, @if_listed(:added)), reason }
}

// Returns the newest revision in `history`, with its own signatures.
fn last_signed(history: Signings) -> Decision {
  last = history.first() else return Decision {}
  var signatures = Map<Text, Signature>()
  for step in history {
    if step.revision == last.revision and capacity_of(step.action) is some(capacity) {
      signatures[step.official_id] = Signature { capacity, signed_at: step.at }
    }
  }

  Decision { current: Revision { mark: last.mark, revision: last.revision }, signatures }
}

table capacity_of(action: Action) -> Capacity? {
  :entered or :corrected  => :entered
  :countersigned          => :countersigned
  :withdrawn or :restored => none
}

// Returns the current revision, if that's the one that was seen.
fn Decision.check_revision(self, seen: Int) -> Revision {
  current = @current else fail error.not_found()
  if current.revision != seen {
    fail error.conflict("the mark is now at revision {current.revision}", code: "stale_revision")
  }

  current
}

// The clerk's rule, which goes by the signatures and the reading, and not by a verdict.
spec fn is_on_list(decision: Decision) -> Bool {
  decision.signatures.size >= 2
    and decision.current is some(current)
    and current.mark.entry.wind_mps is some(wind)
    and wind <= current.mark.wind_limit_mps
}

// Says that `step` names what happened to a decision, and has the values that it happened to.
spec fn is_told_by(step: Step, before: Decision, after: Decision) -> Bool {
  told = Revision { mark: step.mark, revision: step.revision }
  match step.action {
    :entered => before.current is none and after.current == told and told.revision == 1
    :countersigned => before.current == told
      and after.current == told
      and after.signatures.size == before.signatures.size + 1
    :corrected => before.current is some(replaced)
      and after.current == told
      and told.revision == replaced.revision + 1
    :withdrawn => before.current == told and after.current is none
    :restored => before.current is none and after.current == told
  }
}

// These claims are proved of every change that the program passes to `update`.
fn keep_rules(
  edit decision: Decision,
  signer: Signer,
  history: Signings,
  change: pure fn(edit Decision, Signer, Signings) -> Step fails error.Error,
) -> Step {
  claim if succeeds and (old decision).is_valid() { decision.is_valid() }

  // Only a referee brings a mark back, and only with the signatures that it had. That signs
  // nothing, so the rules on signing are about all other changes.
  claim if succeeds and result.action == :restored {
    signer.is_referee and (old decision).current is none and is_as_last_signed(decision, history)
  }

  // Nobody signs for someone else, or changes a mark under someone else's signature.
  claim every id: Text {
    if succeeds
        and result.action != :restored
        and id != signer.id
        and decision.signatures.get(id) is some(signature) {
      (old decision).signatures.get(id) == some(signature)
        and decision.current == (old decision).current
    }
  }

  // Nobody adds their signature beside one that they may have made from an earlier account.
  claim every id: Text {
    if succeeds
        and result.action != :restored
        and id != signer.id
        and decision.signatures.has(id)
        and may_have_been(signer, id) {
      decision.signatures.has(signer.id) == (old decision).signatures.has(signer.id)
    }
  }

  // A mark never becomes certified on the word of a referee who has been disabled.
  claim every id: Text {
    if succeeds
        and result.action != :restored
        and decision.is_certified()
        and not (old decision).is_certified() {
      id == signer.id or not decision.signatures.has(id) or signer.disabled.get(id) != :referee
    }
  }

  // A revision's number never stands for two marks, so a countersigner signs the one that they
  // read.
  claim if succeeds and (old decision).current is some(before) and decision.current is some(after) {
    after == before or after.revision > before.revision
  }

  // Only a referee changes a decision that's certified.
  claim if succeeds and (old decision).is_certified() and not signer.is_referee {
    decision == old decision
  }

  // Only a referee makes a mark disappear.
  claim if succeeds and (old decision).current is not none and not signer.is_referee {
    decision.current is not none
  }

  // No signature carries over to another revision, not even the caller's own.
  claim if succeeds and result.action != :restored and decision.current != (old decision).current {
    not decision.is_certified()
  }

  // The step says who did what, and why if that was to correct, withdraw or restore the mark.
  claim if succeeds {
    is_told_by(result, old decision, decision)
      and result.official_id == signer.id
      and result.at == signer.now
      and (result.reason is not none) == (result.action is :corrected | :withdrawn | :restored)
      and (result.changed is not none) == (result.action == :corrected)
  }

  // A step says `added` or `removed` exactly when the mark has come onto the list or left it.
  claim if succeeds {
    (result.list == :added) == (not is_on_list(old decision) and is_on_list(decision))
      and (result.list == :removed) == (is_on_list(old decision) and not is_on_list(decision))
  }

  // A clerk who goes by those is never left with old values.
  claim if succeeds and is_on_list(old decision) and result.list != :removed {
    decision == old decision
  }

  change(edit decision, signer, history)
}

pub fn new_id(edit tx: Tx) -> Int { db_group.next_id(edit tx, "mark (id)") }

data Account is Row { id: Text, role: Int }

// server/members_sql only says who is disabled outside a transaction, so this reads its table.
fn disabled_accounts(edit tx: Tx) -> Map<Text, Role> {
  disabled = tx.all<Account>(db.unchecked("select id, role from st_member where disabled"))
  Map.of(disabled, account => (account.id, Role.all[account.role]))
}

// `history` is passed on to `change`, and only a restoration needs any.
pub fn update(
  edit tx: Tx,
  official: Official,
  id: Int,
  change: pure fn(edit Decision, Signer, Signings) -> Step fails error.Error,
  history: Signings = [],
) {
  // A change is made in its caller's name and with their rank.
  claim before keep_rules(_, signer, _, _) {
    signer.id == official.caller.id
      and signer.is_referee == (official.caller.role >= Int(Role.referee))
  }

  // Each change records one step, which is the one that `keep_rules` gave.
  claim if succeeds { steps.record.calls.size == 1 }
  claim before steps.record(_, mark_id, recorded) {
    mark_id == id and any keep_rules(_, _, _, _) returned given { given == recorded }
  }

  signer = Signer {
    id: official.caller.id,
    is_referee: access.is_referee(official.caller),
    now: Clock.now(),
    disabled: disabled_accounts(edit tx),
  }

  key = db_group.key(["{id}"])
  (step, _) = db_group.update(
    edit tx,
    key,
    Decision {},
    Decision.tables,
    Decision.is_valid,
    decision => {
      // What's saved is what `keep_rules` made of what was loaded.
      claim before keep_rules(loaded, _, _, _) { loaded == old decision }
      claim if succeeds {
        any keep_rules(changed, _, _, _) returned _ { changed == decision }
      }

      keep_rules(edit decision, signer, history, change)
    },
  )

  steps.record(edit tx, id, step)
}
