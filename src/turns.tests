// Work takes no time in a scene, so a slow disk is what makes a change long here.
// test/long_changes.py has changes that are long in themselves.
import tasks
import server/scenarios { set_disk_fault, wait }
import ./district {
  LargerDistrict, matched_larger_district, Pupil, post_clearing, refusal, with_server,
}

// Does something a second into a clearing that takes this long, and that gives Ben Oak.
fn LargerDistrict.during_clearing(self, lasting: Duration, meanwhile: fn()) {
  expect @ann.withdraw().status() == 204
  set_disk_fault(:slow(lasting))
  (clearing, _) = tasks.all(post_clearing, () => {
    wait(1s)
    set_disk_fault(:ok)
    meanwhile()
  })

  expect clearing.int_at("moved") == 2
}

test "a write waits for a clearing, and is done after it" with scenarios {
  with_server(() => {
    district = matched_larger_district()
    district.during_clearing(15s, () => { expect district.ben.withdraw().status() == 204 })
    expect district.ben.is_unplaced() and district.cal.is_at(district.elm)
  })
}

test "a write that has waited 20 seconds gets 503, changes nothing and can be sent again"
    with scenarios {
  with_server(() => {
    district = matched_larger_district()
    ben = Pupil { ..district.ben, family: district.ben.family.with_header("idempotency-key", "1") }
    district.during_clearing(25s, () => {
      reply = ben.withdraw()
      expect refusal(reply) == "503 busy" and reply.header("retry-after") != ""
    })

    expect district.ben.is_at(district.oak)
    expect ben.withdraw().status() == 204 and district.ben.is_unplaced()
  })
}

test "a read is answered while hundreds of writes wait" with scenarios {
  with_server(() => {
    district = matched_larger_district()
    district.during_clearing(15s, () => {
      (withdrawals, application) = tasks.all(
        () => tasks.map_index(600, _ => district.dee.withdraw()),
        () => {
          wait(2s)
          district.dee.family.with_timeout(1s).get("/children/{district.dee.id}")
        },
      )

      expect application.status() == 200 and withdrawals.all(reply => reply.status() == 204)
    })
  })
}
