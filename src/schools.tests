import server/scenarios { anonymous }
import ./district { officer, with_server }

test "only an officer adds a school" with scenarios {
  with_server(() => {
    expect officer().post("/schools", `{"name":"Oak"}`).text_at("name") == "Oak"
    expect officer().post("/schools", `{"name":" "}`).status() == 400
    expect anonymous().post("/schools", `{"name":"Elm"}`).status() == 401
  })
}
