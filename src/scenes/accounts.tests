import keys
import server/scenarios { anonymous }
import ./clients { add_coach, admin, fake_keys, named, with_server }

with scenarios
with Keys, keys.KeyChecks = fake_keys()

test "only the admin adds coaches" {
  with_server(() => {
    expect add_coach("ann").post("/coaches", named("bo")).status() == 403
    expect anonymous().post("/coaches", named("bo")).status() == 401
    expect admin().post("/coaches", named("")).status() == 400
  })
}
