import server/scenarios
import ./scenes { add_beneficiary, add_pay_point, details, officer, with_server }

with scenarios

test "a beneficiary is found by their ID number, which nobody else may have" {
  with_server(() => {
    qunu = add_pay_point("Qunu")
    id = add_beneficiary("5001010000001", [qunu])
    other = add_beneficiary("5001010000002", [qunu])
    found = officer().get("/beneficiaries?id_number=5001010000001")
    expect found.int_at("items.size") == 1 and found.text_at("items.0.id") == id

    first = officer().get("/beneficiaries?limit=1")
    expect officer().get("/beneficiaries?from={first.text_at("next")}").text_at("items.0.id")
      == other

    taken = details("5001010000001", [qunu.id])
    expect officer().post("/beneficiaries", taken).text_at("error") == "id_number_taken"
    expect officer().put("/beneficiaries/{other}", taken).text_at("error") == "id_number_taken"
  })
}

test "a beneficiary can move, but only to a pay point that exists" {
  with_server(() => {
    (qunu, mvezo) = (add_pay_point("Qunu"), add_pay_point("Mvezo"))
    path = "/beneficiaries/{add_beneficiary("5001010000001", [qunu])}"
    expect officer().put(path, details("5001010000001", [mvezo.id, mvezo.id])).status() == 200
    expect officer().put(path, details("5001010000001", ["nowhere"])).status() == 400
    expect officer().put(path, details("5001010000001", [])).status() == 400
    expect officer().put(path, details("500101", [qunu.id])).status() == 400
    expect officer().get(path).json_at("pay_points") == "[\"{mvezo.id}\"]"
    expect mvezo.client.get(path).status() == 403
  })
}
