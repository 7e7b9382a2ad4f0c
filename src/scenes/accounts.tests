// Logging in and out, and leaving.
import server/scenarios { BodyType, anonymous, day, move_clock, wait }
import ./exchanges { small_exchange }
import ./players { agree, close, found, log_in, offer, player, sign_up }
import ./replies { is_refused }
import ./server { pass_night, with_server }

test "logging in takes the right password, and logging out ends just that session" with scenarios {
  with_server(() => {
    first = player("ann")
    expect anonymous().post("/login", `{"name":"ann","password":"bo password"}`).status() == 401
    second = log_in("ann")
    expect second.get("/me").status() == 200
    expect second.post("/logout", "").status() == 204
    expect second.get("/me").status() == 401 and first.get("/me").status() == 200
  })
}

// ## The password that leaving takes

test "an old session needs the password to delete the account" with scenarios {
  with_server(() => {
    ann = player("ann")
    wait(day)
    expect ann.delete("/me").status() == 403
    close(ann, "ann")
  })
}

test "a wrong password closes nothing, even in a new session" with scenarios {
  with_server(() => {
    (home, hub) = (player("home"), player("hub", "carrier"))
    agree(home, hub, "buy_transit", 2)
    for body in [`{"password":"not my password"}`, `{"password":""}`, `{"password":5}`] {
      expect is_refused(home.call("DELETE", "/me", body), 403, "bad_password")
      expect home.get("/me").json_at("providers") == `["hub"]`
    }

    close(home, "home")
    expect hub.get("/contracts").int_at("contracts.size") == 0
  })
}

// Each way to send a `password` that isn't Ann's, as a content type and a body.
fn wrong_passwords() -> List<(Text, Text)> {
  var sent = List<(Text, Text)>()
  form = "application/x-www-form-urlencoded"
  for value in [`"bo password"`, `""`, "5", "null", "false", `["ann password"]`, `{}`] {
    for content_type in ["application/json", form, "text/plain"] {
      sent.push((content_type, "\{\"password\":{value}}"))
    }
  }

  sent.push(("application/json", `{"reason":"bored", "pass\u0077ord" : 5}`))
  sent.push((form, "\u{FEFF}" + `{"password":"bo password"}`))
  for body in ["password=bo+password", "password=", "a=b&password"] { sent.push((form, body)) }
  sent.push((multipart_type, multipart_body(`name="password"`)))
  sent
}

const multipart_type = "multipart/form-data; boundary=B"

fn multipart_body(field: Str) -> Text {
  "--B\r\ncontent-disposition: form-data; {field}\r\n\r\nbo password\r\n--B--\r\n"
}

test "any password but the right one changes nothing, however it's sent and whenever"
    with scenarios {
  set_time_limit(120s)
  with_server(() => {
    (ann, _) = (player("ann"), player("bo"))
    move_clock(each(0s, 11m))
    (content_type, body) = each(wrong_passwords())
    seen = ann.get("/me").body
    refused = ann.with_header("content-type", content_type).call("DELETE", "/me", body)
    expect is_refused(refused, 403, "bad_password")
    expect ann.get("/me").body == seen
  })
}

test "a body that the route can't read closes nothing" with scenarios {
  with_server(() => {
    ann = player("ann")
    for body in [`{"password":"bo password"`, `{"password":"ann password","password":""}`] {
      expect ann.call("DELETE", "/me", body).status() == 400
    }

    upload = multipart_body(`name="password"; filename="password.txt"`)
    expect ann.with_header("content-type", multipart_type).call("DELETE", "/me", upload).status()
      == 415
    expect ann.get("/me").status() == 200
  })
}

test "the password may be left out only in a session's first ten minutes" with scenarios {
  with_server(() => {
    (ann, bo) = (player("ann"), player("bo"))
    wait(1m)
    expect ann.delete("/me").status() == 204
    wait(10m)
    expect bo.delete("/me").status() == 403
    close(bo, "bo")
    expect player("cy").call("DELETE", "/me", `{"reason":"password"}`).status() == 204
  })
}

test "a password that can't be read isn't taken for one that's left out" with scenarios {
  (body, body_type, is_unreadable) = each<(Str, BodyType, Bool)>(
    (`{"password":5}`, :json, true),
    (`x{"password":"ann password"}`, :form, true),
    (`reason="password"`, :form, true),
    (`{"reason":{"password":5}}`, :json, false),
    ("reason=password", :form, false),
  )

  with_server(() => {
    reply = player("ann").call("DELETE", "/me", body, body_type)
    if is_unreadable {
      expect is_refused(reply, 403, "bad_password")
      expect reply.text_at("message") == "the password has to be text"
    } else {
      expect reply.status() == 204
    }
  })
}

// ## What goes with the account

test "a player who leaves takes their contracts away, and their name's next owner sees no bills"
    with scenarios {
  with_server(() => {
    (ann, _, hub) = small_exchange()
    pass_night()
    close(ann, "ann")
    expect hub.get("/contracts").int_at("contracts.size") == 1
    expect hub.get("/bills").int_at("bills.0.transit_sold.0.cents") == 127_108

    heir = sign_up("heir")
    expect found(heir, "ann", "access").int_at("balance_cents") == 0
    expect heir.get("/bills").int_at("bills.size") == 0
  })
}

test "whatever fails as a player leaves, their network goes just when their account does"
    with scenarios {
  set_time_limit(120s)
  with_server(() => {
    (ann, _, hub) = small_exchange()
    expect offer(hub, "ann", "peer").status() == 201
    simulate(() => {
      left = hub.delete("/me")
      if left.end is :status(204) { expect ann.get("/networks/hub").end is not :status(200) }
    })

    has_left = hub.get("/networks").status() == 401
    expect ann.get("/networks/hub").status() == if has_left { 404 } else { 200 }
    expect ann.get("/offers").int_at("received.size") == if has_left { 0 } else { 1 }
    expect ann.get("/contracts").int_at("contracts.size") == if has_left { 0 } else { 1 }
  })
}

// A panic in the cleanup, which runs in the background, would fail this.
test "the cleanup after a deleted account runs as that account, and spares others" with scenarios {
  with_server(() => {
    (ann, bo) = (player("ann"), player("bo"))
    close(ann, "ann")
    wait(5m)
    expect bo.get("/me").status() == 200
  })
}
