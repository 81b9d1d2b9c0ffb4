import ./plumbing { Bend, Run }
import ./tables { Fitting }

fn copper() -> Tables {
  var known = Tables()
  known.enter(:size("cu13", 13, 95))
  known.enter(:fitting("cu13", "elbow", Fitting { equivalent_length: 0.4, price: 9 }))
  known
}

fn walked(steps: [Step]) -> Survey {
  var survey = Survey()
  known = copper()
  for step in steps { survey.walk(known, step) }
  survey
}

fn pipe(name: Str) -> Step { :pipe(name, "cu13") }
fn faucet(name: Str) -> Step { :faucet(name, 8, 1) }
fn vent(name: Str) -> Step { :vent(name, "cu13", 2) }

test "lengths, bends, drops and rises add up in their pipe" {
  parts: List<Part> = [
    :drop(1),
    :bend("elbow", 2),
    :rise(1.5),
    :level(2),
    :bend("elbow", 1),
    :drop(3),
  ]
  survey = walked([pipe("main")] + parts.map(part => Step.part(part)))
  expect survey.plumbing.pipes[0].run == Run {
    size: "cu13",
    length: 7.5,
    drop: 2.5,
    crest: 0.5,
    bends: [Bend { kind: "elbow", count: 3 }],
  }

  expect survey.plumbing.pipes[0].parts == parts
}

test "backing out of a branch returns to where it began" {
  survey = walked([pipe("main"), pipe("bath"), faucet("shower"), :back, pipe("down"), :back, :back])
  expect survey.plumbing.pipes.map(each => each.parent) == [none, 0, 0]
  expect survey.plumbing.faucets[0].pipe == 1 and survey.position is none
}

test "a forgotten branch can be added later" {
  survey = walked([pipe("main"), pipe("bath"), :back, :back, :go_to("bath"), pipe("basin")])
  expect survey.plumbing.pipes[2].parent == 1
}

test "a pipe can't grow past a branch or a faucet" {
  var branched = walked([pipe("main"), pipe("bath"), :back])
  var tapped = walked([pipe("main"), faucet("tap")])
  expect branched.walk(copper(), :part(:drop(3))) fails :pipe_has_ended("main", :branch_or_faucet)
  expect tapped.walk(copper(), :part(:drop(3))) fails :pipe_has_ended("main", :branch_or_faucet)
}

test "a vent ends its pipe, which may still have branches, faucets and other vents" {
  expect walked([pipe("main"), vent("a"), :part(:drop(3))]) fails :pipe_has_ended("main", :vent)
  survey = walked([pipe("a"), vent("a"), faucet("a"), vent("all"), pipe("b"), vent("b")])
  expect survey.plumbing.vents.map(each => each.pipe) == [0, 0, 1]
}

test "a step that makes no sense is refused" {
  expect walked([each(Step.back, Step.part(:level(1)), faucet("tap"), vent("roof"))]) fails :at_tank
  expect walked([:pipe("main", "cu31")]) fails :unknown_size("cu31")
  expect walked([:go_to("main")]) fails :unknown_pipe("main")
  expect walked([pipe("main"), :part(:bend("tee", 1))]) fails :unknown_fitting("cu13", "tee")
  expect walked([pipe("main"), pipe("main")]) fails :name_taken("pipe", "main")
  expect walked([pipe("main"), faucet("tap"), faucet("tap")]) fails :name_taken("faucet", "tap")
  expect walked([pipe("main"), :vent("roof", "cu31", 2)]) fails :unknown_size("cu31")
  expect walked([pipe("a"), vent("roof"), pipe("b"), vent("roof")]) fails :name_taken(
    "vent",
    "roof",
  )
}

test "a survey has room for just what its limits say" {
  var survey = walked(List.filled_by(250, i => pipe("p{i}")))
  known = copper()
  expect survey.walk(known, pipe("extra")) fails :too_many("pipes", 250)
  for i in 0..120 { survey.walk(known, faucet("f{i}")) }
  expect survey.walk(known, faucet("extra")) fails :too_many("faucets", 120)
  for i in 0..40 { survey.walk(known, vent("v{i}")) }
  expect survey.walk(known, vent("extra")) fails :too_many("vents", 40)
  while survey.steps.size < 4_000 { survey.walk(known, :go_to("p0")) }
  expect survey.walk(known, :back) fails :too_many("steps", 4_000)
}

test "undo takes back each step in turn" {
  steps: List<Step> = [
    pipe("main"),
    :part(:rise(2)),
    :part(:bend("elbow", 1)),
    vent("roof"),
    faucet("tap"),
    :back,
  ]
  var survey = walked(steps)
  for left in reverse 0..steps.size {
    survey.undo(copper())
    expect survey == walked(steps[..left])
  }

  expect survey.undo(copper()) fails :nothing_to_undo
}
