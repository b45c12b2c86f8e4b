import server/scenarios
import ./scenes {
  NewStandIn, add_beneficiary, add_pay_point, add_stand_in, details, end_stand_in, expect_refusal,
  nomsa_at_two_points, officer, send_stand_in, with_server,
}

with scenarios

test "a stand-in outlasts a change of details, and can be ended but not extended" {
  with_server(() => {
    qunu = add_pay_point("Qunu")
    id = add_beneficiary("5001010000001", [qunu])
    stand_in = add_stand_in(id, "8001010000001", "2027-03-01")
    expect officer().put("/beneficiaries/{id}", details("5001010000002", [qunu.id])).status() == 200
    expect end_stand_in(id, stand_in, "2027-03-10").status() == 200
    expect end_stand_in(id, stand_in, "2027-03-11").status() == 409
    expect end_stand_in(id, "nobody", "2027-03-09").status() == 404
    expect officer().get("/beneficiaries/{id}").text_at("stand_ins.0.through") == "2027-03-10"
  })
}

test "a stand-in who ends before they begin is refused, and so is a 51st" {
  with_server(() => {
    (id, _, _) = nomsa_at_two_points()
    new = NewStandIn { from: "2027-03-02" }
    backward = NewStandIn { ..new, through: "2027-03-01" }
    expect_refusal(send_stand_in(officer(), id, backward), 400, "bad_dates")
    for _ in 0..50 { expect send_stand_in(officer(), id, new).status() == 201 }
    expect_refusal(send_stand_in(officer(), id, new), 409, "too_many_stand_ins")
  })
}

test "a stand-in who's sent again with the same Idempotency-Key is added once" {
  with_server(() => {
    (id, _, _) = nomsa_at_two_points()
    keyed = officer().with_header("idempotency-key", "add-thabo")
    new = NewStandIn { from: "2027-03-02" }
    (first, again) = (send_stand_in(keyed, id, new), send_stand_in(keyed, id, new))
    expect first.status() == 201 and again.status() == 201 and again.body == first.body
    expect_refusal(send_stand_in(keyed, id, NewStandIn { ..new, name: "Zola" }), 409, "key_reused")
    expect officer().get("/beneficiaries/{id}").int_at("stand_ins.size") == 1
  })
}
