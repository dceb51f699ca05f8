// How much one coach may keep. At a limit a write is refused, and nothing is dropped to make room.
import error

pub table Quota | most: Int {
  skaters       | 1000
  phrases       | 1000
  programs      | 100
  versions      | 1000  // In one program.
  comments      | 1000  // By one author, in one program.
}

// `count` is the answer to a query that counts the rows that are there already.
pub fn check_room(quota: Quota, count: Int?) {
  used = count else panic("a count always has a row")
  if used >= quota.most {
    fail error.conflict("The limit of {quota.most} {quota} has been reached.", code: "quota")
  }
}
