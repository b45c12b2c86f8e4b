import server/scenarios { anonymous, kill, start }
import ./scenes { add_pay_point, officer, restart, supervisor, with_server, with_token }

with scenarios

test "only a supervisor adds a pay point" {
  with_server(() => {
    body = `{"name":"Qunu"}`
    point = add_pay_point("Mvezo")
    restart()
    expect anonymous().post("/pay-points", body).status() == 401
    expect with_token("thief", "a-made-up-token-0123").post("/pay-points", body).status() == 401
    expect point.client.post("/pay-points", body).status() == 403
    expect officer().post("/pay-points", body).status() == 403
    expect supervisor().post("/pay-points", `{"name":" "}`).status() == 400
  })
}

test "a replaced token no longer signs in" {
  with_server(() => {
    qunu = add_pay_point("Qunu")
    expect officer().get("/pay-points").text_at("items.0.id") == qunu.id
    expect officer().post("/pay-points/{qunu.id}/token", "").status() == 403
    token = supervisor().post("/pay-points/{qunu.id}/token", "").text_at("token")
    expect qunu.client.get("/pay-points").status() == 401
    expect with_token("Qunu", token).get("/pay-points").status() == 403
  })
}
