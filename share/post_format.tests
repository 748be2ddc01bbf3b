expect blocks("Run:\n```sh\n  ls\n```\nDone")
  == [:prose("Run:"), :code("sh", "  ls"), :prose("Done")]

expect blocks("```\nnever closed") == [:code("", "never closed")]
expect blocks("```on one line```") == [:prose("```on one line```")]
expect blocks(" \n").is_empty()

expect blocks("```\nls\n``` Then reboot.") == [:code("", "ls"), :prose("Then reboot.")]
expect blocks("It says:\n```No such file") == [:prose("It says:"), :code("", "No such file")]
expect plain("```sudo apt update\nsudo reboot\n```") == "sudo apt update\nsudo reboot"

fn links(prose: Str) -> List<Text> { spans(prose).filter(it => it.is_link).map(it => it.text) }

expect links("See https://a.example/x, or (http://b.example).")
  == ["https://a.example/x", "http://b.example"]

expect links("https://a.example/Ink_(printer).") == ["https://a.example/Ink_(printer)"]
expect links("javascript:alert(1)").is_empty()

test "finding links loses none of the text" (parts: List<Text>) {
  prose = parts.join("http://")
  expect spans(prose).map(it => it.text).join("") == prose
}
