import server/scenarios { anonymous, kill, start }
import ./district { add_school, holder, officer, with_server }

test "a token signs its holder in, even after a crash" with scenarios {
  with_server(() => {
    oak = add_school("Oak")
    kill()
    start([])
    expect oak.client.get("/me").body == "\{\"id\":\"{oak.id}\",\"role\":\"school\"}"
    expect officer().get("/me").body == `{"id":"olga","role":"officer"}`
    expect anonymous().with_header("authorization", "Bearer {oak.id}").get("/me").status() == 401
  })
}

test "an officer replaces a lost token, and the old one stops working" with scenarios {
  with_server(() => {
    lost = add_school("Oak")
    expect lost.client.post("/accounts/{lost.id}/token", "").status() == 403
    expect officer().post("/accounts/olga/token", "").status() == 404

    oak = holder("Oak", officer().post("/accounts/{lost.id}/token", ""))
    expect oak.client.get("/me").text_at("id") == lost.id
    expect lost.client.get("/me").status() == 401
  })
}
