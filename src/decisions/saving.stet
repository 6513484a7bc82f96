// A mark and its signatures are locked, changed and saved together, along with the change's step.
part of decisions

fn Decision.tables(edit self, edit tables: db_group.Tables) {
  tables.row("mark (id)", edit @current)
  tables.rows_by_text("signature (mark_id, official_id)", edit @signatures)
}

pub fn new_id(edit tx: Tx) -> Int { db_group.next_id(edit tx, "mark (id)") }

data Account is Row { id: Text, role: Int }

// server/members_sql only says who is disabled outside a transaction, so this reads its table.
fn disabled_accounts(edit tx: Tx) -> Map<Text, Role> {
  disabled = tx.all<Account>(db.unchecked("select id, role from st_member where disabled"))
  Map.of(disabled, account => (account.id, Role.all[account.role]))
}

// This is the only way to write a mark or a signature.
pub fn update(edit tx: Tx, official: Official, id: Int, change: Change) {
  // A change is made in its caller's name and with their rank.
  claim before keep_rules(_, signer, _) {
    signer.id == official.caller.id
      and signer.is_referee == (official.caller.role >= Int(Role.referee))
  }

  // Each change records one step, which is the one that `keep_rules` gave.
  claim if succeeds { steps.record.calls.size == 1 }
  claim before steps.record(_, mark_id, recorded) {
    mark_id == id and any keep_rules(_, _, _) returned given { given == recorded }
  }

  signer = Signer {
    id: official.caller.id,
    is_referee: access.is_referee(official.caller.role),
    now: Clock.now(),
    disabled: disabled_accounts(edit tx),
  }

  key = db_group.key(["{id}"])
  (step, _) = db_group.update(
    edit tx,
    key,
    Decision {},
    Decision.tables,
    Decision.is_valid,
    decision => {
      // What's saved is what `keep_rules` made of what was loaded.
      claim before keep_rules(loaded, _, _) { loaded == old decision }
      claim if succeeds {
        any keep_rules(changed, _, _) returned _ { changed == decision }
      }

      keep_rules(edit decision, signer, change)
    },
  )

  steps.record(edit tx, id, step)
}
