import ./flags { Problem }
import ./lettering

fn problems(page: Page) -> List<List<Problem>> {
  lettering.letter_page(page).map(scene => flags.find(scene, 1).map(flag => flag.problem))
}

test "the sample has just the faults that were planted in it" {
  expect problems(arrival())
    == [[], [:early_answer], [:crossed_tails], [:covered_face, :crowded], []]
  expect problems(lights_out()) == [[], [], [:overflow, :crowded], []]
  expect problems(the_report()) == [[], [], []]
}

expect Set.of(story().ids()).size == story().ids().size
