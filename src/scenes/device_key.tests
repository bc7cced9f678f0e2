// The key that it takes to make a device.
import json
import random
import server/scenarios {
  Reply, TestClient, anonymous, checkpoint, count_writes_containing, start, stored_rows,
}
import ../main { with_server, with_keyed_server }
import ./helpers { hire, sign_up }

fn make_device(member: TestClient, key: Str) -> Reply {
  member.post("/devices", json.object().put("name", "Pump").put("key", key).finish())
}

// What may follow the name in a body: the key, or something that could be taken for it.
fn draw_offer(edit rng: random.Rng, key: Str, earlier_key: Str) -> (Text, Bool) {
  at = rng.below(key.size)
  near = [copy key[..at], "{key[..at]} {key[at..]}", "{key} ", key.upper_ascii(), copy earlier_key]
  others = ["null", "true", "0", "\{}", "[{json.quote(key)}]"]
  match rng.below(8) {
    0 => ("", false)
    1..=2 => (`,"key":` + json.quote(key), true)
    3..=5 => (`,"key":` + json.quote(near[rng.below(near.size)]), false)
    else => (`,"key":` + others[rng.below(others.size)], false)
  }
}

test "making a device needs the service's key, and nothing else does" with scenarios {
  with_keyed_server(() => {
    (eve, mia) = (sign_up("eve"), sign_up("mia"))
    for body in [`{"name":"Pump"}`, `{"name":"Pump","key":"first"}`, ""] {
      refused = eve.post("/devices", body)
      expect refused.status() == 403 and refused.text_at("error") == "not_allowed"
    }

    expect eve.get("/devices").int_at("devices.size") == 0
    expect make_device(anonymous(), "first-key").status() == 401
    expect mia.post("/devices", `{"name":" ","key":"first-key"}`).status() == 400

    made = make_device(mia, "first-key")
    expect made.status() == 201
    path = "/devices/{made.text_at("id")}"
    writer = hire(mia, path, "will", `{"role":"writer"}`)
    expect writer.put("{path}/papers/a5", `{"capacity":40}`).status() == 204
  })
}

test "a restart can change the key or drop it, and it's never saved, logged or sent back"
    with scenarios {
  with_keyed_server(() => {
    since = checkpoint()
    (eve, mia) = (sign_up("eve"), sign_up("mia"))
    first = make_device(mia.with_header("idempotency-key", "once"), "first-key")

    start(["DEVICE_KEY=second-key"])
    expect mia.get("/devices/{first.text_at("id")}/team").status() == 200
    (old_key, new_key) = (make_device(mia, "first-key"), make_device(mia, "second-key"))
    expect old_key.status() == 403 and new_key.status() == 201

    // A retry is the same request under the new key, so not even a hash of the old one was saved.
    retry = make_device(mia.with_header("idempotency-key", "once"), "second-key")
    expect retry.status() == 201 and retry.body == first.body

    expect count_writes_containing("Pump") > 0
    for key in ["first-key", "second-key"] {
      expect count_writes_containing(key) == 0 and since.places_reached(key).is_empty()
      expect not since.output().contains(key)
      expect not [first, old_key, new_key, retry].any(reply => reply.contains(key))
    }

    start(["DEVICE_KEY="])  // In a scene, this unsets it. test/run.stet tries an empty one.
    expect eve.post("/devices", `{"name":"Pump"}`).status() == 201
    expect make_device(eve, "anything").status() == 201
  })
}

// The member soon manages a device, and once had the key. Neither lets them make another.
test "a device is made exactly when the service has no key or is sent that very one" (seed: u32)
    with scenarios {
  with_server(() => {
    member = sign_up("eve")
    var rng = random.new(seed), earlier_key = "never set", made = 0
    for round in 0..4 {
      key = "{["key", " a b ", "\"\\"][rng.below(3)]}{round}x"
      is_set = rng.below(4) != 0
      start(["DEVICE_KEY={if is_set { key[..] } else { "" }}"])
      for _ in 0..8 {
        (offer, is_right) = draw_offer(edit rng, key, earlier_key)
        has_name = rng.below(4) != 0
        body = `{"name":` + json.quote(if has_name { "Pump" } else { "" }) + offer + "}"
        before = stored_rows()
        reply = member.post("/devices", body)
        if is_set and not is_right {
          expect reply.status() == 403 and reply.text_at("error") == "not_allowed"
          expect stored_rows() == before
        } else {
          expect reply.status() == if has_name { 201 } else { 400 }
          if has_name { made += 1 }
        }
      }

      expect stored_rows("devices").size == made
      earlier_key = key
    }
  })
}
