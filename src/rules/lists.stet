// The rules on lists, and on people's places on them.
part of state

fn guard_lists(before: State, after: State, edit tx: Tx) {
  tx.guard_rule(
    "only its pay point downloads or reports on a list",
    after.lists.all_changes(before.lists, (_, old_list, new_list) => {
      list = new_list else return false
      earlier = old_list else return list.pay_point == tx.user_id
      list.pay_point == earlier.pay_point
        and (list.reported_at == earlier.reported_at or list.pay_point == tx.user_id)
    }),
  )

  kept_listed = tx.keeps_rule(
    "a beneficiary stays on a list until it's reported on, and settled if it was sent cash",
    after.listings.all_changes(before.listings, ((_, id), old_listing, listing) => {
      if old_listing is none { return true }
      (none, some(earlier), some(list)) =
        (listing, before.lists.get(id), after.lists.get(id)) else return false
      list.reported_at is not none
        and (list.difference?.undecided() == 0
          or (earlier.reported_at is none and earlier.bags.total(:sent) == 0))
    }),
  )
  proved require kept_listed

  kept_list_dates = tx.keeps_rule(
    "a list keeps its date and what it offered, and a report is final",
    after.lists.all_changes(before.lists, (_, old_list, new_list) => {
      earlier = old_list else return true
      list = new_list else return false
      list.issued_at == earlier.issued_at
        and list.offered == earlier.offered
        and (earlier.reported_at is none or list.reported_at == earlier.reported_at)
    }),
  )
  proved require kept_list_dates

  kept_listing_months = tx.keeps_rule(
    "a place on a list holds that list's month",
    after.listings.all_changes(before.listings, ((_, id), _, new_listing) => {
      listing = new_listing else return true
      after.lists.get(id) is some(list) and list.month() == listing.month
    }),
  )
  proved require kept_listing_months
}
