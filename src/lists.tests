import tasks
import server/scenarios
import ./scenes {
  add_beneficiary, add_pay_point, add_stand_in, award, end_stand_in, nomsa_at_one_point, officer,
  pass_months, statement, with_server,
}

with scenarios

test "a list has this pay point's people who are owed something, and who may collect for them" {
  with_server(() => {
    (qunu, mvezo) = (add_pay_point("Qunu"), add_pay_point("Mvezo"))
    id = add_beneficiary("5001010000001", [qunu])
    _ = award(id, "2027-02", 200_000)
    _ = add_beneficiary("5001010000002", [qunu])
    _ = award(add_beneficiary("5001010000003", [mvezo]), "2027-03", 100_000)
    _ = end_stand_in(id, add_stand_in(id, "8001010000001", "2027-01-01"), "2027-02-28")
    _ = end_stand_in(id, add_stand_in(id, "8001010000002", "2027-04-01"), "2027-03-31")
    _ = add_stand_in(id, "8001010000003", "2027-03-02")

    list = qunu.client.post("/lists", "")
    expect list.int_at("entries.size") == 1 and list.text_at("entries.0.beneficiary") == id
    expect list.int_at("entries.0.due") == 400_000 and list.int_at("entries.0.arrears") == 200_000
    expect list.int_at("entries.0.stand_ins.size") == 1
    expect list.text_at("entries.0.stand_ins.0.id_number") == "8001010000003"

    // It's still March's list in April.
    pass_months(1)
    expect qunu.client.get("/lists/current").body == list.body
    expect mvezo.client.get("/lists/current").status() == 404
    expect officer().post("/lists", "").status() == 403
  })
}

test "a pay point has to report on its list before it gets another" {
  with_server(() => {
    (qunu, mvezo) = (add_pay_point("Qunu"), add_pay_point("Mvezo"))
    id = qunu.client.post("/lists", "").text_at("id")
    expect qunu.client.post("/lists", "").text_at("error") == "unreported_list"
    expect officer().get("/pay-points").contains(id)
    expect mvezo.client.post("/lists/{id}/report", `{"payment_count":0}`).status() == 404
    for _ in 0..2 {
      expect qunu.client.post("/lists/{id}/report", `{"payment_count":0}`).status() == 204
    }

    expect not officer().get("/pay-points").contains(id)
    expect qunu.client.post("/lists", "").status() == 201
  })
}

test "two downloads at once make one list" {
  with_server(() => {
    qunu = add_pay_point("Qunu")
    statuses =
      simulate(only: [], () => tasks.map_index(2, _ => qunu.client.post("/lists", "").status()))
    expect statuses.sorted() == [201, 409]
  })
}

test "someone whose grant has stopped is listed for their arrears, and the list holds those" {
  with_server(() => {
    (id, qunu) = nomsa_at_one_point("2027-02")
    _ = award(id, "2027-03", 0)
    expect qunu.download().total == 200_000
    pass_months(4)
    expect statement(id).int_at("held") == 200_000
  })
}
