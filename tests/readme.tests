// Checks that refresh.stet and refresh.tests are README.md's own code. Each of its other examples
// is checked by the file that runs it.

import ./support/readme { has_readme_example }

const loader_file: [u8] = embed "refresh.stet"
const test_file: [u8] = embed "refresh.tests"

test "the scheduled loader and its test are the ones that README.md shows" {
  expect has_readme_example(loader_file, "fn refresh(")
  expect has_readme_example(test_file, "half a batch is never saved")
}
