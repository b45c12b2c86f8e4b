// The rules on pay points and beneficiaries.
part of state

fn guard_people(before: State, after: State, edit tx: Tx) {
  is_staff = tx.role >= access.officer_role
  is_supervisor = tx.role == access.supervisor_role

  tx.guard_rule(
    "only a supervisor adds or changes a pay point, and none is removed",
    after.pay_points.all_changes(
      before.pay_points,
      (_, _, point) => is_supervisor and point is not none,
    ),
  )

  tx.guard_rule(
    "only staff add or change a beneficiary, and none is removed",
    after.beneficiaries.all_changes(
      before.beneficiaries,
      (_, _, person) => is_staff and person is not none,
    ),
  )
}
