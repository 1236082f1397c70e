// The fields that the scenes start from, and the findings that several of them report.
import server/scenarios { TestClient }
import ../diagram { Name }
import ../edits { Edit }
import ../sample { first_edits, node, pipe, retag, split, valve }
import ./sending { at_dig, at_s, closing, hire, send }

// Tom draws the small field with the valve V, and Eve saves the plan "repair", which closes it.
pub fn field_with_plan() -> (TestClient, TestClient) {
  (tom, eve) = (hire("tom", "technician"), hire("eve", "engineer"))
  expect send(tom, "survey", 0, first_edits() + [valve("V", "P", 10)]).status() == 201
  expect eve.put("/plans/repair", closing("V", at_s)).text_at("review.status") == "valid"
  (tom, eve)
}

// The well W1 feeds SEP by the pipe P1, which has the valve V1. The plans "sep" and "dig" close it.
pub fn separator_field() -> (TestClient, TestClient) {
  (tom, eve) = (hire("tom", "technician"), hire("eve", "engineer"))
  nodes: List<Edit> = [node("W1", :well), node("SEP", :equipment), node("S2", :equipment)]
  _ = send(tom, "survey", 0, nodes + [pipe("P1", "W1", "SEP", 1000), valve("V1", "P1", 20)])
  expect eve.put("/plans/sep", closing("V1")).text_at("review.status") == "valid"
  expect eve.put("/plans/dig", closing("V1", at_dig)).text_at("review.status") == "valid"
  (tom, eve)
}

pub fn the_reroute() -> List<Edit> { [sample.reroute("P1", "R", "W1", "S2", 800, [("V1", 20)])] }

// W1 feeds SEP by P1, and SALES can feed it back by P2. By default, the plans "one" and "two" close
// the same valves, but "two" needs two blocks.
pub fn sales_field(valves_of_one: Str = usual_valves) -> (TestClient, TestClient) {
  (tom, eve) = (hire("tom", "technician"), hire("eve", "engineer"))
  _ = send(tom, "survey", 0, [
    node("W1", :well),
    node("SEP", :equipment),
    node("SALES", :supply),
    pipe("P1", "W1", "SEP", 1000),
    pipe("P2", "SEP", "SALES", 500),
    valve("V1", "P1", 20),
    valve("V2", "P1", 900),
    valve("V3", "P1", 950),
    valve("V4", "P2", 10),
    valve("V5", "P2", 490),
  ])

  expect eve.put("/plans/one", closing(valves_of_one)).text_at("review.status") == "valid"
  expect eve.put("/plans/two", closing(usual_valves, blocks: 2)).text_at("review.status") == "valid"
  (tom, eve)
}

pub const usual_valves = "V1 V2 V4 V5"

// The sales field, where the plan "one" has just V2 and V4. "half" has only V4, and is invalid.
pub fn field_with_three_plans() -> (TestClient, TestClient) {
  (tom, eve) = sales_field(valves_of_one: "V2 V4")
  expect eve.put("/plans/half", closing("V4")).text_at("review.status") == "invalid"
  (tom, eve)
}

// A second well, which is teed into P1 at 400.
pub fn teed_well(tee: Name = "T") -> List<Edit> {
  [split("P1", 400, tee), node("W2", :well), pipe("P3", "W2", tee, 75)]
}

pub fn the_retag() -> List<Edit> { [retag("V2", "HV-102")] }
