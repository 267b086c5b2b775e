// The page's address names a sea and a depth, as in ?sea=42&depth=2.
import router
import ./rules/depth { Depth }

pub fn seed() -> Int? { router.query("sea")?.to_int() }
pub fn depth() -> Depth { Depth.numbered(router.query("depth")) }

pub fn replace(sea: Int, at: Depth) {
  if at is :twilight {
    router.replace("?sea={sea}")
  } else {
    router.replace("?sea={sea}&depth={at.number}")
  }
}
