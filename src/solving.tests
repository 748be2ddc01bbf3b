// One member keeps saying that threads solved their problem, while a moderator works at random.
// Each reply is judged by what the member's screens showed just before it.
import random
import server/scenarios { TestClient }
import ./helpers { asks, joined, merges, newest_proposal, reopens, signed_in }
import ./main { play }
import ./review
import ./threads
import ./titles
import ./wordings { OwnWording }

// There are few, so that they're often repeated. The first three are the threads' titles.
const texts: List<Text> = ["ink", "jam", "lid", "fan", "tab", "log", "pin", "cap", "dot", "hum"]

fn main_of(member: TestClient, id: Int) -> Int {
  member.send(Server.threads.question(id)).duplicate_of?.id else id
}

fn titles_for(member: TestClient, main_id: Int) -> List<Text> {
  extra = member.send(Server.titles.attached(main_id))
  [Text(texts[main_id - 1])]
    + extra.duplicates.map(it => it.title)
    + extra.wordings.map(it => it.text)
}

// A duplicate's wordings count for its main thread.
fn sent_for(member: TestClient, main_id: Int) -> List<OwnWording> {
  leading_there = [1, 2, 3].filter(id => main_of(member, id) == main_id)
  member.send(Server.wordings.mine()).filter(it => leading_there.has(it.thread_id))
}

fn count_waiting(sent: [OwnWording]) -> Int { sent.count(it => it.status is :waiting) }

fn solve(member: TestClient, id: Int, text: Text) {
  main_id = main_of(member, id)
  (is_known, before) = (titles_for(member, main_id).has(text), sent_for(member, main_id))
  _ = member.send(Server.wordings.solved(id, text)) catch refusal {
    // Nobody is turned away unless they would give the moderators a sixth to look at.
    expect not is_known and count_waiting(before) >= 5
    expect refusal.message.contains("already waiting")
    return
  }

  // Joining two threads can bring repeats and a longer queue together, but a member can't.
  after = sent_for(member, main_id)
  expect 1 <= after.count(it => it.text == text) <= max(1, before.count(it => it.text == text))
  expect count_waiting(after) <= max(5, count_waiting(before))
  expect after.filter(it => it.text != text) == before.filter(it => it.text != text)
}

fn moderate(moderator: TestClient, edit rng: random.Rng, id: Int) {
  kind = rng.below(6)
  if kind == 0 { return reopens(moderator, id) }
  if kind <= 2 {
    main_id = main_of(moderator, 1 + rng.below(3))
    if main_of(moderator, id) == id and main_id != id { merges(moderator, id, main_id) }
    return
  }

  if moderator.send(Server.review.waiting()).is_empty() { return }
  seen = newest_proposal(moderator)
  match kind {
    3 => moderator.send(Server.review.decline(seen))
    4 => _ = moderator.send(Server.review.attach(seen, seen.value.text))
    else => _ = moderator.send(Server.review.attach(seen, texts[rng.below(3)]))
  }
}

type Seed = Int where 0 <= it < 20

test "saying that a thread solved it follows the rules, whatever has gone before" (seed: Seed)
    with scenarios {
  set_time_limit(5m)
  play(() => {
    (member, moderator) = (joined("ann"), signed_in("admin"))
    for title in texts[..3] { _ = asks(moderator, title) }
    var rng = random.new(seed)
    for _ in 0..60 {
      id = 1 + rng.below(3)
      if rng.below(4) == 0 {
        moderate(moderator, edit rng, id)
      } else {
        solve(member, id, texts[rng.below(texts.size)])
      }
    }
  })
}
