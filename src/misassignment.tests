import ./breaches
import ./courts { any_court }

test "the misassigned cases are the breaches, apart from those for a lead" (seed: u64) {
  docket = any_court(seed)
  listed = breaches.find(docket).filter(breach => breach.fault is not :too_far_ahead(_))
  for id, is_found in docket.misassigned {
    expect is_found == listed.any(breach => breach.case == id)
  }
}
