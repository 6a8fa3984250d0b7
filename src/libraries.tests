import server/scenarios { anonymous, kill, start }
import ./scenes { log_in, with_server }

with scenarios

test "the consortium adds a library once, and it survives a crash" {
  with_server(() => {
    (admin, elm) = (log_in("admin"), `{"code":"elm","name":"Elm College"}`)
    expect anonymous().post("/libraries", elm).status() == 401
    expect admin.post("/libraries", elm).status() == 201
    expect admin.post("/libraries", `{"code":"Elm/2","name":"Elm"}`).text_at("field") == "code"
    expect admin.post("/libraries", `{"code":"oak","name":" "}`).text_at("field") == "name"

    kill()
    start([])
    expect admin.post("/libraries", elm).text_at("error") == "taken"
  })
}
