// How much of a post is drawn, and when. A page has 51 posts, and has to draw them all within two
// seconds. README.md gives these limits, and slow/costly_posts.py times them.
import ./invisible { is_invisible }
import ./post_format { Block }

// Past either of these, a post starts folded.
const most_chars_unfolded = 2_000
const most_points_unfolded = 200

// Past this, its code blocks are left as they were typed until it's near the screen.
const most_points_at_once = 100

// Past this, even one post is too much to draw, so they're left that way for good.
const most_points_ever = 2_000

// Past either of these, or `most_points_at_once`, it isn't laid out until it's near the screen.
const most_lines_at_once = 100
const most_bytes_beyond_ascii = 200

pub data Plan {
  blocks: List<Block>,
  points: Int,
  delays_blocks: Bool,
  delays_colors: Bool,
  delays_layout: Bool,
}

// How to draw the whole post.
pub fn plan(post: Str) -> Plan {
  parsed = post_format.blocks(post)
  points = parsed.sum(points_of)
  blocks: List<Block> = if points > most_points_ever { [:prose(post)] } else { parsed }
  delays_blocks = points > most_points_at_once
  delays_colors = blocks.any(it => it is :code(language, _) and not language.is_empty())
  delays_layout = delays_blocks
    or post.size - post.char_count() > most_bytes_beyond_ascii
    or post.lines().size > most_lines_at_once
  Plan { blocks, points, delays_blocks, delays_colors, delays_layout }
}

// Returns none if the post starts folded.
pub fn plan_unless_folded(post: Str) -> Plan? {
  // This comes first, since even counting a long post's points is slow.
  if post.char_count() > most_chars_unfolded { return none }

  whole = plan(post)
  if whole.points > most_points_unfolded { none } else { whole }
}

// A point is about the time that it takes to draw a line of code. A link takes as long, and so does
// an invisible character in code, which is spelled out.
fn points_of(block: Block) -> Int {
  match block {
    :prose(text) => post_format.spans(text).count(it => it.is_link)
    :code(_, source) => points_per_code_block
      + source.lines().sum(line => 1 + line.chars.list().count(is_spelled_out))
  }
}

const points_per_code_block = 10

fn is_spelled_out(c: Char) -> Bool { c != '\t' and is_invisible(c) }
