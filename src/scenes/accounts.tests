// Roles and tokens.
import server/scenarios
import /src/main { with_server }
import ./networks { road_ab, with_road }
import ./requests { expect_refused, log_in, save_roads, sign_up }

test "only the admin appoints and dismisses moderators" with scenarios {
  with_server(() => {
    (boss, mo, ann) = (log_in("boss"), sign_up("mo"), sign_up("ann"))
    appoint = `{"role":"moderator"}`
    expect_refused(ann.put("/members/ann/role", appoint), 403, "forbidden")
    expect boss.put("/members/mo/role", appoint).status() == 204
    expect save_roads(mo, [road_ab]).status() == 204
    expect_refused(mo.put("/members/ann/role", appoint), 403, "forbidden")

    expect boss.put("/members/mo/role", `{"role":"driver"}`).status() == 204
    expect_refused(save_roads(mo, [road_ab]), 403, "forbidden")
    expect_refused(boss.put("/members/boss/role", `{"role":"driver"}`), 403, "outranked")
  })
}

test "a token stops working when its driver logs out" with scenarios {
  with_road(() => {
    ann = sign_up("ann")
    expect ann.post("/logout", "").status() == 204
    expect_refused(ann.get("/roads"), 401, "bad_key")
  })
}
