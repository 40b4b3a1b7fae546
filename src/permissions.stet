// Ends a relative's permissions to look without the buyers' say, which happens when the relative
// joins the staff or their invitation is deleted. A buyer's own choices are in relatives.stet.
import server/backend { Tx }
import ./rules
import ./state { RelativeKey }

// Takes whichever of these people are on the staff off every buyer's list.
pub fn end_staff_permissions(edit relatives: state.Relatives, tx: Tx, ids: [Text]) {
  claim every id in ids {
    if rules.is_on_the_staff(tx, id) { relatives.count_by(it => it.relative, id) == 0 }
  }

  claim has_lost_only_staff(relatives, old relatives, tx)

  for done, id in ids {
    invariant every earlier in ids[..done] {
      if rules.is_on_the_staff(tx, earlier) { is_nobodys(relatives, earlier) }
    }

    invariant has_lost_only_staff(relatives, old relatives, tx)

    if rules.is_on_the_staff(tx, id) { remove_as_relative(edit relatives, id) }
  }
}

spec fn is_nobodys(relatives: state.Relatives, id: Str) -> Bool {
  every buyer_id: Text { not relatives.has((buyer_id, id)) }
}

spec fn has_lost_only_staff(after: state.Relatives, before: state.Relatives, tx: Tx) -> Bool {
  every key: RelativeKey {
    identical(after.row(key), before.row(key))
      or (rules.is_on_the_staff(tx, key.1) and after.row(key) is none)
  }
}

// Takes this person off every buyer's list.
pub fn remove_as_relative(edit relatives: state.Relatives, id: Str) {
  claim has_lost_only(relatives, old relatives, id)
  claim is_nobodys(relatives, id)

  for (buyer_id, _) in relatives.all_with_key(it => it.relative, id).keys() {
    relatives.remove((buyer_id, id))
  }
}

spec fn has_lost_only(after: state.Relatives, before: state.Relatives, id: Str) -> Bool {
  every key: RelativeKey {
    identical(after.row(key), before.row(key)) or (key.1 == id and after.row(key) is none)
  }
}
