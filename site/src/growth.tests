import ./words { lexicon_of }

const plan_et = Cut { stump: "plan", piece: "et" }

fn small_list() -> Lexicon {
  lexicon_of("comet plan plank planet plant plate street tent")
}

test "PLANET cut after PLAN regrows as PLANK and COMET" {
  lexicon = small_list()
  expect lexicon.offer("planet", 4) == plan_et
  expect lexicon.regrowths(plan_et, :stump) == ["plank", "plant"]
  expect lexicon.regrowths(plan_et, :piece) == ["comet", "street"]
}

test "each way of breaking the rules has its own fault" {
  lexicon = small_list()
  expect lexicon.fault(plan_et, :stump, "plate") == :part_changed
  expect lexicon.fault(plan_et, :piece, "tent") == :part_changed
  expect lexicon.fault(plan_et, :stump, "plan") == :not_grown
  expect lexicon.fault(plan_et, :stump, "planet") == :same_word
  expect lexicon.fault(plan_et, :piece, "planet") == :same_word
  expect lexicon.fault(plan_et, :stump, "planz") == :unlisted
}

test "a cut is offered only when both parts have another completion" {
  // NET has no other completion, and nor has PLANE.
  expect small_list().offered_cuts("planet") == [4]
  expect lexicon_of("planet plank").offered_cuts("planet") == []
  expect lexicon_of("planet comet").offered_cuts("planet") == []
  expect lexicon_of("planet plank comet magnet").offered_cuts("planet") == [3, 4]
}

test "a cut leaves letters on both sides" {
  expect small_list().offer("planet", each(-1, 0, 6, 7)) is none
}
