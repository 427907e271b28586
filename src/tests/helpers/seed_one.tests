// The way out of the first dream of seed 1, which most tests play. Its rooms are:
//
//     greenhouse --- library --- kitchen
//         |
//       study ------- hall ----- gallery
//
// The lines below count on the seed's draws, so they have to be typed in this order, before anyone
// else has let a room change. If the order of the draws ever changes, find them again.
import ./session { Session }

// Leaves the player watching the gallery, with its clock at six.
pub const to_first_post = "gallery,b,b"

// Leaves the player watching the greenhouse, with its trapdoor painted on.
pub const to_second_post = "close,greenhouse,open,b,b"

pub const to_door = "library"

pub const leave_dolls_at_posts = "{to_first_post},drop,{to_second_post},drop"

// Leaves the player looking at the open door, with no help from anyone.
pub const open_door_alone = "{leave_dolls_at_posts},{to_door}"

// Ann and Bob hold the two posts, and Cy is in the study.
pub fn with_posts_held() -> Session {
  var session = Session.new(["Ann", "Bob", "Cy"])
  expect session.type_in("Ann", to_first_post).contains("clock at six")
  expect session.type_in("Bob", to_second_post).contains("trapdoor painted on")
  _ = session.type_in("Cy", "study")
  session
}
