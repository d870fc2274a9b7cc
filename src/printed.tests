import ./samples { asks }
import ./series { Series }

expect one_line(" Ann\r\n  Ng\u{1b}") == "Ann Ng\u{fffd}"
expect intention_list(["Tom Ng \u{200f}", "\u{200e} Al\nRoy"]) == "Tom Ng; Al Roy"

test "a heading has a Mass's own id, without the marks and spaces after its row's" {
  asked = Request { id: "1 \u{200e}", donor: "Ann Ng", intention: "Tom Ng", terms: asks("Ng", 7) }
  second = Series { repeats: :weekly, masses: 2 }.requests_for(asked)[1]
  expect heading(asked) == "1: Tom Ng, from Ann Ng"
  expect heading(second) == "1/2: Tom Ng, from Ann Ng"
  expect heading(Request { ..second, id: "M9" }) == "M9: Tom Ng, from Ann Ng"
}
