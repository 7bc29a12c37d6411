// Writes the planning routes' queries and reads their replies, for the other scenes.
import server/scenarios { Reply }
import ./school { admin, id_of, only_ann }

pub fn include(name: Str) -> Text { "include={id_of(name)}" }

pub fn exclude(name: Str) -> Text { "exclude={id_of(name)}" }

// The names of the moves in a reply from /drill.
pub fn step_names(drill: Reply) -> List<Text> {
  List.filled_by(drill.int_at("steps.size"), i => drill.text_at("steps.{i}.move.name"))
}

// Each move that a plan leaves out, with its reason.
pub fn reasons(plan: Reply) -> List<Text> {
  List.filled_by(plan.int_at("left_out.size"), i => {
    expect not plan.text_at("left_out.{i}.explanation").is_blank()
    "{plan.text_at("left_out.{i}.move.name")}: {plan.text_at("left_out.{i}.reason")}"
  })
}

// Ann finds Wrap shaky and knows Unwrap, and the two have to meet in the hold that's shown so.
pub fn expect_wrap_loops(through: Str) {
  drill = admin().get("/drill?{only_ann}")
  expect step_names(drill) == ["Wrap", "Unwrap"] and drill.int_at("left_out.size") == 0
  expect drill.text_at("steps.0.purpose") == "practice"
  expect drill.text_at("steps.1.purpose") == "link"
  expect drill.int_at("beats") == 16 and drill.int_at("phrases") == 2
  expect admin().get("/moves/{id_of("Wrap")}").text_at("end.hold") == through
  expect admin().get("/dead-ends?{only_ann}").int_at("items.size") == 0
}
