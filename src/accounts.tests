import server/scenarios { kill, start }
import ./scenes { log_in_officer, open_pharmacy, with_server }

test "logging out ends that session for good, and no other" with scenarios {
  with_server(() => {
    first = open_pharmacy(log_in_officer(), "ALDER")
    second = scenes.log_in("alder")
    expect first.post("/logout", "").status() == 204
    for _ in 0..2 {
      expect first.get("/notices").status() == 401 and second.get("/notices").status() == 200
      kill()
      start([])
    }
  })
}
