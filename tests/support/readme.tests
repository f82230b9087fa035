// Lets a test check that the code that it runs is the code that README.md shows.

const readme: [u8] = embed "../../README.md"

// Whether just one of README.md's blocks has this text, and the source has all of that block. A
// user imports the package as acme/versions, where its own files say versions.
pub fn has_readme_example(source: [u8], text: Str) -> Bool {
  examples = readme.utf8_lossy().split_text("```").filter(block => block.contains(text))
  [example] = examples else return false
  (_language, code) = example.cut('\n')
  code is some(lines) and source.contains(lines.replace("acme/versions", "versions"))
}
