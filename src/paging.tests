import server/scenarios
import ./helpers { sign_up, with_all_samples }

test "every list that comes in pages takes a limit from 1 to 200" with scenarios {
  with_all_samples(() => {
    reader = sign_up("reader")
    for path in ["/exceptions?", "/posts?", "/inbox?", "/people?name=Gopal&"] {
      for (limit, status) in [(0, 400), (1, 200), (200, 200), (201, 400)] {
        expect reader.get("{path}limit={limit}").status() == status
      }
    }
  })
}
