import server/scenarios
import ./scenes {
  add_beneficiary, add_pay_point, add_stand_in, details, end_stand_in, officer, with_server,
}

with scenarios

test "a stand-in outlasts a change of details, and can be ended but not extended" {
  with_server(() => {
    qunu = add_pay_point("Qunu")
    id = add_beneficiary("5001010000001", [qunu])
    stand_in = add_stand_in(id, "8001010000001", "2027-03-01")
    expect officer().put("/beneficiaries/{id}", details("5001010000002", [qunu.id])).status() == 200
    expect end_stand_in(id, stand_in, "2027-03-10").status() == 200
    expect end_stand_in(id, stand_in, "2027-03-11").status() == 409
    expect end_stand_in(id, "nobody", "2027-03-09").status() == 404
    expect officer().get("/beneficiaries/{id}").text_at("stand_ins.0.through") == "2027-03-10"
  })
}
