// Work takes no time in a scene, so a slow disk is what makes a change long here.
// test/long_changes.py has changes that are long in themselves.
import tasks
import server/scenarios { set_disk_fault, wait }
import ./district { matched_village, officer, Pupil, refusal, Village, with_server }

// Does something a second into a clearing that takes this long, and that gives Ben Oak.
fn Village.during_clearing(self, lasting: Duration, meanwhile: fn()) {
  expect @ann.withdraw().status() == 204
  set_disk_fault(:slow(lasting))
  (clearing, _) = tasks.all(
    () => officer().post("/clearings", ""),
    () => {
      wait(1s)
      set_disk_fault(:ok)
      meanwhile()
    },
  )

  expect clearing.int_at("moved") == 2
}

test "a write waits for a clearing, and is done after it" with scenarios {
  with_server(() => {
    village = matched_village()
    village.during_clearing(15s, () => { expect village.ben.withdraw().status() == 204 })
    expect village.ben.is_unplaced() and village.cal.is_at(village.elm)
  })
}

test "a write that has waited 20 seconds gets 503, changes nothing and can be sent again"
    with scenarios {
  with_server(() => {
    village = matched_village()
    ben = Pupil { ..village.ben, family: village.ben.family.with_header("idempotency-key", "1") }
    village.during_clearing(25s, () => {
      reply = ben.withdraw()
      expect refusal(reply) == "503 busy" and reply.header("retry-after") != ""
    })

    expect village.ben.is_at(village.oak)
    expect ben.withdraw().status() == 204 and village.ben.is_unplaced()
  })
}

test "a read is answered while hundreds of writes wait" with scenarios {
  with_server(() => {
    village = matched_village()
    village.during_clearing(15s, () => {
      (withdrawals, application) = tasks.all(
        () => tasks.map_index(600, _ => village.dee.withdraw()),
        () => {
          wait(2s)
          village.dee.family.with_timeout(1s).get("/children/{village.dee.id}")
        },
      )

      expect application.status() == 200 and withdrawals.all(reply => reply.status() == 204)
    })
  })
}
