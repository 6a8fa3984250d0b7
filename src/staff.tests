import server/scenarios { anonymous }
import ./scenes { add_library, hire, join, log_in, with_server }

with scenarios

test "the consortium adds and removes a library's staff" {
  with_server(() => {
    admin = log_in("admin")
    for code in ["elm", "oak"] { add_library(admin, code) }
    ann = hire(admin, "elm", "ann", ["lending"])
    me = ann.get("/me")
    expect me.text_at("library") == "elm" and me.json_at("duties") == `["lending"]`
    expect admin.get("/libraries/elm/staff").text_at("staff.0.name") == "ann"
    expect admin.get("/libraries/oak/staff").int_at("staff.size") == 0

    id = me.text_at("id")
    expect admin.delete("/libraries/oak/staff/{id}").status() == 404
    expect admin.delete("/libraries/elm/staff/{id}").status() == 204
    expect ann.get("/me").status() == 401
    expect anonymous().post("/login", `{"name":"ann","password":"ann password"}`).status() == 401
  })
}

test "an account needs the consortium, a library, a free name and a duty" {
  with_server(() => {
    admin = log_in("admin")
    elm = join(admin, "elm")
    bo = `{"name":"bo","password":"bo password","duties":["lending"]}`
    expect elm.post("/libraries/elm/staff", bo).status() == 403
    expect admin.post("/libraries/oak/staff", bo).status() == 404
    expect admin.post("/libraries/elm/staff", bo.replace(`"bo"`, `"elm"`)).status() == 409
    expect admin.post("/libraries/elm/staff", bo.replace(`"lending"`, "")).status() == 400
  })
}

test "staff replace the password that the consortium gave them" {
  with_server(() => {
    elm = join(log_in("admin"), "elm")
    change = `{"password":"elm password","new_password":"only I know this"}`
    expect elm.post("/password", change.replace("elm password", "a guess")).status() == 403
    expect elm.post("/password", change).status() == 200
    expect elm.get("/me").status() == 401
    expect anonymous().post("/login", `{"name":"elm","password":"only I know this"}`).status()
      == 200
  })
}
