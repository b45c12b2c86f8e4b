import server/scenarios
import ./scenes {
  add_beneficiary, add_pay_point, award, officer, pass_months, statement, with_server,
}

with scenarios

test "a backdated award gives back pay, and each new month is added" {
  with_server(() => {
    id = add_beneficiary("5001010000001", [add_pay_point("Qunu")])
    expect award(id, "2027-01", 200_000).int_at("back_pay") == 400_000
    expect award(id, "2027-02", 210_000).int_at("back_pay") == 10_000
    pass_months(1)
    shown = statement(id)
    expect shown.int_at("owed") == 830_000
    expect shown.text_at("months.3.month") == "2027-04"
    expect shown.text_at("awards.1.entered_by") == "officer:olga"
  })
}

test "an award with impossible dates or amounts is refused" {
  with_server(() => {
    id = add_beneficiary("5001010000001", [add_pay_point("Qunu")])
    for body in [
      `{"from":"2027-03","through":"2027-02","amount":1}`,
      `{"from":"2017-02","amount":1}`,
      `{"from":"2027-13","amount":1}`,
      `{"from":"2027-03","amount":-1}`,
      `{"from":"2027-03","amount":100000001}`,
    ] {
      expect officer().post("/beneficiaries/{id}/awards", body).status() == 400
    }

    expect award("nobody", "2027-03", 1).status() == 404
    expect award(id, "9999-12", 1).int_at("owed") == 0
    expect award(id, "2017-03", 1).int_at("back_pay") == 120
  })
}
