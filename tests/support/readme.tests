// Lets a test check that the code that it runs is the code that README.md shows.

const readme: [u8] = embed "../../README.md"

// Whether just one of README.md's examples has this text, and the source has all of that example.
pub fn has_readme_example(source: [u8], text: Str) -> Bool {
  examples = readme.utf8_lossy().split_text("```").filter(block => block.contains(text))
  examples.size == 1 and source.contains(examples[0].trim_prefix("stet"))
}
