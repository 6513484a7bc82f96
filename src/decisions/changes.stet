// The five changes to a decision. Each returns the step that records it.
part of decisions

// `seen` is the revision that the signer has read. A restoration also has the mark's last signings,
// and its event's terms as they are today.
pub type Change =
  | enter(mark: Mark)
  | countersign(seen: Int)
  | correct(seen: Int, mark: Mark, reason: Reason)
  | withdraw(seen: Int, reason: Reason)
  | restore(seen: Int, reason: Reason, signings: Signings, terms: Terms?)

fn Decision.apply(edit self, signer: Signer, change: Change) -> Step {
  match change {
    :enter(mark) => @enter(signer, mark)
    :countersign(seen) => @countersign(signer, seen)
    :correct(seen, mark, reason) => @correct(signer, seen, mark, reason)
    :withdraw(seen, reason) => @withdraw(signer, seen, reason)
    :restore(seen, reason, signings, terms) => @restore(signer, seen, reason, signings, terms)
  }
}

// Returns `change` if the mark is on the clerk's ordinary list.
fn Decision.if_listed(self, change: ListChange) -> ListChange? {
  if @is_certified() and @current?.mark.verdict == :eligible { change } else { none }
}

fn Signer.step(self, action: Action, on: Revision, list: ListChange?) -> Step {
  Step { action, official_id: @id, at: @now, revision: on.revision, list, mark: on.mark }
}

// Says that `signer` has just put `mark` forward, and that nobody else has signed it.
spec fn is_newly_entered(decision: Decision, signer: Signer, mark: Mark) -> Bool {
  decision.current is some(current)
    and current.mark == mark
    and decision.signatures.size == 1
    and decision.signatures.get(signer.id)
      == Signature { capacity: :entered, signed_at: signer.now }
}

// Whoever enters a mark is the first to sign it.
fn Decision.enter(edit self, signer: Signer, mark: Mark) -> Step {
  require @current is none
  claim is_newly_entered(self, signer, mark)

  first = Revision { mark, revision: 1 }
  @begin_revision(signer, first)
  signer.step(:entered, first, none)
}

// Any earlier signatures were for another mark, so they go.
fn Decision.begin_revision(edit self, signer: Signer, take revision: Revision) {
  @current = revision
  @signatures = Map()
  @signatures[signer.id] = Signature { capacity: :entered, signed_at: signer.now }
}

fn Decision.countersign(edit self, signer: Signer, seen: Int) -> Step {
  claim succeeds
    == (old @current is some(current)
      and current.revision == seen
      and not (old @signatures).has(signer.id)
      and (old @signatures).size < 2
      and every id: Text {
        not ((old @signatures).has(id) and may_have_been(signer, id))
      })

  claim @current == old @current
  claim if succeeds {
    @signatures.has(signer.id) and @signatures.size == (old @signatures).size + 1
  }

  claim if succeeds {
    @signatures.get(signer.id) == Signature { capacity: :countersigned, signed_at: signer.now }
  }

  signed = @check_revision(seen)
  if @signatures.has(signer.id) {
    fail error.conflict("you've signed this decision already", code: "already_signed")
  }

  if @is_certified() {
    fail error.conflict("it's certified already", code: "already_certified")
  }

  if @signatures.any((id, _) => signer.disabled.get(id) == :referee) {
    fail error.forbidden(
      "its first signer is a disabled referee, so the mark must be corrected first"
    )
  }

  if not signer.is_referee and @signatures.any((id, _) => signer.disabled.has(id)) {
    fail error.forbidden("its first signer is disabled, so only a referee can countersign it")
  }

  @signatures[signer.id] = Signature { capacity: :countersigned, signed_at: signer.now }
  signer.step(:countersigned, signed, @if_listed(:added))
}

// Replaces the mark, which then needs a new countersignature.
fn Decision.correct(edit self, signer: Signer, seen: Int, mark: Mark, reason: Reason) -> Step {
  claim succeeds
    == (old @current is some(before)
      and before.revision == seen
      and (signer.is_referee or (old @signatures).size < 2))
  claim if succeeds { is_newly_entered(self, signer, mark) and not @is_certified() }
  claim if succeeds and old @current is some(before) {
    result.reason == reason
      and result.changed == steps.changed_fields(before.mark.entry, mark.entry)
  }

  replaced = @check_revision(seen)
  if @is_certified() and not signer.is_referee {
    fail error.forbidden("only a referee can correct a certified decision")
  }

  next = Revision { mark, revision: seen + 1 }
  step = Step {
    ..signer.step(:corrected, next, @if_listed(:removed)),
    reason,
    changed: steps.changed_fields(replaced.mark.entry, mark.entry),
  }

  @begin_revision(signer, next)
  step
}

fn Decision.withdraw(edit self, signer: Signer, seen: Int, reason: Reason) -> Step {
  claim succeeds == (signer.is_referee and old @current is some(before) and before.revision == seen)
  claim if succeeds {
    @current is none and @signatures.is_empty() and result.reason == reason
  }

  if not signer.is_referee { fail error.forbidden("only a referee can withdraw a mark") }
  withdrawn = @check_revision(seen)
  step = Step { ..signer.step(:withdrawn, withdrawn, @if_listed(:removed)), reason }
  self = Decision {}
  step
}

// Says that a decision is the newest revision in `signings`, signed by just those who signed that
// revision, each as and when they did.
spec fn is_as_last_signed(decision: Decision, signings: Signings) -> Bool {
  signings.first() is some(last)
    and decision.current == Revision { mark: last.mark, revision: last.revision }
    and (every step in signings {
      step.revision != last.revision or decision.signatures.has(step.official_id)
    })
    and every id, signature in decision.signatures {
      any step in signings {
        step.revision == last.revision
          and step.official_id == id
          and step.at == signature.signed_at
          and (step.action == :countersigned) == (signature.capacity == :countersigned)
      }
    }
}

// Undoes a withdrawal.
fn Decision.restore(
  edit self,
  signer: Signer,
  seen: Int,
  reason: Reason,
  signings: Signings,
  terms: Terms?,
) -> Step {
  claim succeeds
    == (signer.is_referee
      and old @current is none
      and signings.first() is some(last)
      and last.revision == seen
      and judging.still_stands(last.mark, terms))
  claim if succeeds {
    is_as_last_signed(self, signings) and result.action == :restored and result.reason == reason
  }

  if not signer.is_referee { fail error.forbidden("only a referee can restore a mark") }
  if @current is not none {
    fail error.conflict("the mark isn't withdrawn", code: "not_withdrawn")
  }

  withdrawn = last_signed(signings)
  restored = withdrawn.current else fail error.not_found()
  if restored.revision != seen {
    fail error.conflict(
      "the mark was withdrawn at revision {restored.revision}",
      code: "stale_revision",
    )
  }

  judging.check_still_stands(restored.mark, terms)
  self = withdrawn
  Step { ..signer.step(:restored, restored, @if_listed(:added)), reason }
}

// Returns the newest revision in `signings`, with its own signatures.
fn last_signed(signings: Signings) -> Decision {
  last = signings.first() else return Decision {}
  var signatures = Map<Text, Signature>()
  for step in signings {
    if step.revision == last.revision and capacity_of(step.action) is some(capacity) {
      signatures[step.official_id] = Signature { capacity, signed_at: step.at }
    }
  }

  Decision { current: Revision { mark: last.mark, revision: last.revision }, signatures }
}

table capacity_of(action: Action) -> Capacity? {
  :entered or :corrected  => :entered
  :countersigned          => :countersigned
  :withdrawn or :restored => none
}

// Returns the current revision, if that's the one that was seen.
fn Decision.check_revision(self, seen: Int) -> Revision {
  current = @current else fail error.not_found()
  if current.revision != seen {
    fail error.conflict("the mark is now at revision {current.revision}", code: "stale_revision")
  }

  current
}
