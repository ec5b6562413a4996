import server/scenarios { anonymous }
import ./district { add_school, officer, with_server }

test "only an officer adds a school" with scenarios {
  with_server(() => {
    oak = add_school("Oak")
    expect oak.client.post("/schools", `{"name":"Elm"}`).status() == 403
    expect officer().post("/schools", `{"name":" "}`).status() == 400
    expect anonymous().post("/schools", `{"name":"Elm"}`).status() == 401
  })
}
