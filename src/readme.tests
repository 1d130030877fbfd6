// README.md's surveys have to run, and print what it shows.
import ./main { labels_of, plan_of }

const readme: Str = embed "../README.md"
const first_example: Str = embed "../examples/first.txt"

// Returns the page's indented blocks, without their indentation.
fn examples() -> List<Text> {
  groups = readme.lines().chunks_by(line => line.is_empty() or line.starts_with("    "))
  groups.filter(lines => lines.any(line => line.starts_with("    "))).map(lines => {
    "{lines.map(line => line.trim_prefix("    ")).join("\n").trim()}\n"
  })
}

test "the surveys in README.md print what it shows" {
  shown = examples()
  surveys = shown.filter(example => example.contains("department "))
  [first, rooms, mixed] = surveys[..] else panic("README.md has {surveys.size} surveys")
  expect first == first_example
  expect shown.has(plan_of(first).output) and shown.has(labels_of(first).output)
  expect shown.has("{labels_of(rooms).output.lines()[4]}\n")
  expect shown.has(labels_of(mixed).output)
}
