import ./loading
import ./model
import ./survey { Survey }

test "an excerpt loads as its sections do" (seed: u32, order: u32) {
  // The lines are shuffled, so that the larger size has more sections than one page holds.
  text = model.random_model(seed, each(20, 2 * sections_in_page)).file(order)
  sections = Survey.new([text]).all_parts(least_size: text.size + 1).flatten()
  copied = Excerpt.new(sections)
  expect loading.program_of(copied.sections()) == loading.program_of(sections)
}
