expect blocks("Run:\n```sh\n  ls\n```\nDone")
  == [:prose("Run:"), :code("sh", "  ls"), :prose("Done")]

expect blocks("```\nnever closed") == [:code("", "never closed")]
expect blocks("```on one line```") == [:prose("```on one line```")]
expect blocks(" \n").is_empty()

expect blocks("```\nls\n``` Then reboot.") == [:code("", "ls"), :prose("Then reboot.")]
expect blocks("It says:\n```No such file") == [:prose("It says:"), :code("", "No such file")]
expect plain("```sudo apt update\nsudo reboot\n```") == "sudo apt update\nsudo reboot"

// A line of a post, which has up to three words.
data Line { has_fence: Bool, is_indented: Bool, word_count: u8 }

test "every word of a post is shown, in order" (lines: List<Line>) {
  var post = "", written = List<Text>()
  for line in lines {
    if line.is_indented { post.add("  ") }
    if line.has_fence { post.add("```") }
    for _ in 0..line.word_count % 4 {
      post.add("w{written.size} ")
      written.push("w{written.size}")
    }

    post.add("\n")
  }

  // The page shows a block's language above its code.
  shown = blocks(post).map(block => match block {
    :prose(text) => copy text
    :code(language, source) => "{language} {source}"
  })

  expect shown.join(" ").words().list().join(" ") == written.join(" ")
}

fn links(prose: Str) -> List<Text> { spans(prose).filter(it => it.is_link).map(it => it.text) }

expect links("See https://a.example/x, or (http://b.example).")
  == ["https://a.example/x", "http://b.example"]

expect links("https://a.example/Ink_(printer).") == ["https://a.example/Ink_(printer)"]
expect links("(See https://a.example/Ink_(printer))") == ["https://a.example/Ink_(printer)"]

expect links("Open “https://a.example/x” or `https://a.example/y`")
  == ["https://a.example/x", "https://a.example/y"]

expect links("javascript:alert(1)").is_empty()

test "a link is just the address, however a sentence sets it off" {
  for path in ["", "/é", "/a,b.c?d=e#f", "/Ink_(printer)", "/(a)(b)/c", "/?tags[]=1", "/?tags[0]"] {
    address = "https://a.example{path}"
    for marks in [
      "|", "(|)", "((|))", "[|]", "[a](|)", "<|>", "'|'", "\"|\"", "‘|’", "“|”", "«|»", "`|`",
    ] {
      for end in ["", ".", ", and", "?!", "…", "\nNext", "\u{a0}next"] {
        expect links("See {marks.replace("|", address)}{end}") == [address]
      }
    }
  }
}

test "finding links loses none of the text" (parts: List<Text>) {
  prose = parts.join("http://")
  expect spans(prose).map(it => it.text).join("") == prose
}

expect excerpt("One\n\ntwo") == "One two"
expect excerpt("printers ".repeat(40)) == "{"printers ".repeat(25)}printers…"
expect excerpt("é".repeat(200)) == "{"é".repeat(120)}…"
expect excerpt("Run\n```sh\nls\n```") == "Run ls"
