// Signing up, and deleting an account.
import server/scenarios { anonymous, as_user, day, wait }
import ../main { with_server }
import ./classroom { new_classroom, sign_up }

with scenarios

test "signing up takes a form as well as JSON" {
  with_server(() => {
    joined = anonymous().post("/join", "name=ann&password=ann+password", :form)
    expect as_user("ann").with_login(joined).get("/classes").status() == 200
  })
}

test "an old session needs the password to delete the account" {
  with_server(() => {
    ann = sign_up("ann")
    wait(day)
    expect ann.delete("/me").status() == 403
    expect ann.call("DELETE", "/me", `{"password":"ann password"}`).status() == 204
  })
}

test "when either account is deleted, the jar goes too" {
  with_server(() => {
    room = new_classroom()
    jar = room.give_jar("bo").sealed()
    wait(5m)
    expect jar.visit().status() == 200

    (ann, bo) = (room.teacher, room.student("bo"))
    (deleted, other) = each((ann, bo), (bo, ann))
    expect deleted.delete("/me").status() == 204
    wait(1m)
    expect jar.by(other).show().status() == 404
  })
}
