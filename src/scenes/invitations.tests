// Founding a network when the host asks for an invitation.
import tasks
import server/scenarios { Reply, becomes_true, start }
import ../main
import ./players { agree, found, player, sign_up }
import ./replies { is_refused, readable_paths }
import ./server { pass_night, with_server, with_settings }

const first_code = "first-code-0001"
const second_code = "second-code-0002"
const third_code = "third-code-0003"

fn with_two_codes(scenario: fn()) {
  with_settings(["INVITATIONS={first_code},{second_code}"], scenario)
}

fn is_uninvited(reply: Reply) -> Bool { is_refused(reply, 403, "not_invited") }

test "founding takes a listed code that's unused, and a refusal uses none up" with scenarios {
  with_two_codes(() => {
    (ann, bo) = (sign_up("ann"), sign_up("bo"))
    missing = found(ann, "homenet", "access")
    expect is_uninvited(missing) and missing.text_at("message").contains("ask the host")
    for code in ["FIRST-CODE-0001", "", " {first_code}"[..], "{first_code},{second_code}"[..]] {
      expect found(ann, "homenet", code: code).body == missing.body
    }

    expect is_uninvited(ann.post("/networks", `{"name":"homenet","kind":"access","invitation":1}`))
    expect found(ann, "homenet", code: first_code).status() == 201
    expect bo.get("/networks").int_at("networks.size") == 1

    used = found(bo, "flix", code: first_code)
    expect used.status() == 403 and used.body == missing.body
    for code in [first_code, second_code, third_code] {
      expect is_refused(found(bo, "homenet", code: code), 409, "name_taken")
      expect is_refused(found(ann, "second", code: code), 409, "has_network")
      expect found(bo, "Flix", code: code).status() == 400
    }

    expect found(bo, "flix", code: second_code).status() == 201
  })
}

test "a code stays used after its network has closed, and after it has left the list"
    with scenarios {
  with_two_codes(() => {
    (ann, bo, cy, di) = (sign_up("ann"), sign_up("bo"), sign_up("cy"), sign_up("di"))
    expect found(ann, "homenet", code: first_code).status() == 201
    expect found(bo, "flix", code: second_code).status() == 201
    expect ann.delete("/me").status() == 204
    pass_night()
    start(["INVITATIONS={third_code}"])
    pass_night()
    start(["INVITATIONS={first_code},{second_code},{third_code},{third_code}"])
    expect is_uninvited(found(cy, "cy", code: first_code))

    replies = simulate(only: [], () => tasks.map_index(2, i => {
      found(if i == 0 { cy } else { di }, "net{i}", code: third_code)
    }))

    expect replies.map(reply => reply.status()).sorted() == [201, 403]
    pass_night()
    expect bo.get("/bills").int_at("bills.size") == 3
  })
}

test "of three who send one code at once, one founds a network" with scenarios {
  with_two_codes(() => {
    clients = ["ann", "bo", "cy"].map(name => sign_up(name))
    statuses = simulate(only: [], () => tasks.map_index(3, i => {
      found(clients[i], "net{i}", code: first_code).status()
    }))

    expect statuses.sorted() == [201, 403, 403]
    expect clients[0].get("/networks").int_at("networks.size") == 1
  })
}

test "whatever fails during a founding, its code is used up just when its network is saved"
    with scenarios {
  set_time_limit(120s)
  with_two_codes(() => {
    (ann, bo) = (sign_up("ann"), sign_up("bo"))
    simulate(() => { _ = found(ann, "ann", code: first_code) })
    expect becomes_true(
      5m,
      () => found(bo, "bo", code: first_code).end is :status(201) | :status(403),
    )
    expect bo.get("/networks").int_at("networks.size") == 1
  })
}

test "an open exchange ignores an invitation, and leaves it unused" with scenarios {
  with_server(() => {
    expect found(sign_up("ann"), "ann", code: first_code).status() == 201
    bo = player("bo")
    odd = sign_up("di").post("/networks", `{"name":"di","kind":"access","invitation":[1]}`)
    expect odd.status() == 201

    start(["INVITATIONS={first_code}"])
    cy = sign_up("cy")
    expect found(cy, "cy", code: first_code).status() == 201
    agree(bo, cy, "peer")
  })
}

// test/empty-invitations.sh tries the empty list.
test "a list of codes that's malformed stops the server" with scenarios {
  list = each(",", "short", "first-code-0001,short", "first-code-0001,")
  scenarios.run(main.main, autostart: false, settings: ["INVITATIONS={list}"], () => {
    ran = scenarios.run_command("")
    expect ran.exit_code == 2 and ran.stderr.contains("INVITATIONS")
    expect not (ran.stdout + ran.stderr).contains(first_code)
  })
}

test "no reply, log or file has a code" with scenarios {
  with_two_codes(() => {
    since = scenarios.checkpoint()
    start([])
    (ann, bo) = (sign_up("ann"), sign_up("bo"))
    var replies: List<Reply> = [
      found(ann.with_header("idempotency-key", "once"), "homenet", code: first_code),
      found(bo, "flix", code: first_code),
      found(bo, "flix", code: third_code),
      found(bo, "homenet", code: second_code),
      found(bo, "Flix", code: second_code),
      bo.post("/networks", `{"name":"flix","kind":"access","invitation":["second-code-0002"]}`),
    ]

    pass_night()
    replies += readable_paths(["homenet", "1"]).map(path => ann.get(path))

    expect replies[0].status() == 201 and scenarios.count_writes_containing("homenet") > 0
    for code in [first_code, second_code, third_code] {
      expect not replies.any(reply => reply.contains(code)) and not since.output().contains(code)
      expect since.places_reached(code).is_empty() and scenarios.count_writes_containing(code) == 0
    }
  })
}
