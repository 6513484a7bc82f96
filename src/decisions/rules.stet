// The rules that changes to a decision keep, including any that are added later.
part of decisions

// ## The rules on signing

// Nobody signs for someone else, or changes a mark under someone else's signature.
spec fn signs_for_nobody_else(signer: Signer, before: Decision, after: Decision) -> Bool {
  every id: Text {
    if id != signer.id and after.signatures.get(id) is some(signature) {
      before.signatures.get(id) == some(signature) and after.current == before.current
    }
  }
}

// Nobody adds their signature beside one that they may have made from an earlier account.
spec fn joins_no_earlier_account(signer: Signer, before: Decision, after: Decision) -> Bool {
  every id: Text {
    if id != signer.id and after.signatures.has(id) and may_have_been(signer, id) {
      after.signatures.has(signer.id) == before.signatures.has(signer.id)
    }
  }
}

// A mark never becomes certified on the word of a referee who has been disabled.
spec fn relies_on_no_disabled_referee(signer: Signer, before: Decision, after: Decision) -> Bool {
  every id: Text {
    if after.is_certified() and not before.is_certified() {
      id == signer.id or not after.signatures.has(id) or signer.disabled.get(id) != :referee
    }
  }
}

// No signature carries over to another revision, not even the caller's own.
spec fn carries_no_signature_over(before: Decision, after: Decision) -> Bool {
  after.current == before.current or not after.is_certified()
}

// ## The rules on every change

// The clerk's rule, which goes by the signatures and the reading, and not by a verdict.
spec fn is_on_list(decision: Decision) -> Bool {
  decision.signatures.size >= 2
    and decision.current is some(current)
    and current.mark.entry.wind_mps is some(wind)
    and wind <= current.mark.wind_limit_mps
}

// Says that `step` names what happened to a decision, and has the values that it happened to.
spec fn is_told_by(step: Step, before: Decision, after: Decision) -> Bool {
  told = Revision { mark: step.mark, revision: step.revision }
  match step.action {
    :entered => before.current is none and after.current == told and told.revision == 1
    :countersigned => before.current == told
      and after.current == told
      and after.signatures.size == before.signatures.size + 1
    :corrected => before.current is some(replaced)
      and after.current == told
      and told.revision == replaced.revision + 1
    :withdrawn => before.current == told and after.current is none
    :restored => before.current is none and after.current == told
  }
}

// Every change is made through this, so these claims hold of them all.
fn keep_rules(edit decision: Decision, signer: Signer, change: Change) -> Step {
  claim if succeeds and (old decision).is_valid() { decision.is_valid() }

  // Only a referee brings a mark back, and only with the signatures that it had. Any other change
  // keeps the rules on signing.
  claim if succeeds {
    if result.action == :restored {
      signer.is_referee
        and (old decision).current is none
        and change is :restore(_, _, signings, _)
        and is_as_last_signed(decision, signings)
    } else {
      signs_for_nobody_else(signer, old decision, decision)
        and joins_no_earlier_account(signer, old decision, decision)
        and relies_on_no_disabled_referee(signer, old decision, decision)
        and carries_no_signature_over(old decision, decision)
    }
  }

  // A revision's number never stands for two marks, so a countersigner signs the one that they
  // read.
  claim if succeeds and (old decision).current is some(before) and decision.current is some(after) {
    after == before or after.revision > before.revision
  }

  // Only a referee changes a decision that's certified.
  claim if succeeds and (old decision).is_certified() and not signer.is_referee {
    decision == old decision
  }

  // Only a referee makes a mark disappear.
  claim if succeeds and (old decision).current is not none and not signer.is_referee {
    decision.current is not none
  }

  // The step says who did what, and why if that was to correct, withdraw or restore the mark.
  claim if succeeds {
    is_told_by(result, old decision, decision)
      and result.official_id == signer.id
      and result.at == signer.now
      and (result.reason is not none) == (result.action is :corrected | :withdrawn | :restored)
      and (result.changed is not none) == (result.action == :corrected)
  }

  // A step says `added` or `removed` exactly when the mark has come onto the list or left it.
  claim if succeeds {
    (result.list == :added) == (not is_on_list(old decision) and is_on_list(decision))
      and (result.list == :removed) == (is_on_list(old decision) and not is_on_list(decision))
  }

  // A clerk who goes by those is never left with old values.
  claim if succeeds and is_on_list(old decision) and result.list != :removed {
    decision == old decision
  }

  decision.apply(signer, change)
}
