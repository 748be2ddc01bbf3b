// Compares the real search with a slow, plain model while people ask, attach, reopen and delete at
// random. The search's proofs go by the saved rows, and this goes by what people did.
import random
import server/scenarios { TestClient }
import ./helpers { asks, deletes, finds, joined, merges, newest_proposal, reopens, signed_in }
import ./main { play }
import ./review
import ./wordings

// A thread that isn't a duplicate leads to itself.
pub data ModelThread { id: Int, leads_to: Int, titles: List<Text> }

pub fn expected(model: [ModelThread], question: Str) -> List<(Int, Int)> {
  var scores = List<(Int, Int, Int)>()
  for main in model {
    titles = model.filter(it => it.leads_to == main.id).flat_map(it => copy it.titles)
    each_title = titles.map(title => {
      title_words = title.words().list()
      (-Int(title_words.count(word => question.contains(word))), Int(title_words.size), main.id)
    })

    if each_title.min() is some(best) and best.0 < 0 { scores.push(best) }
  }

  scores.sort()
  scores.truncate(8)
  scores.map(score => (score.2, -score.0))
}

pub fn some_words(edit rng: random.Rng) -> Text {
  var all: List<Text> = ["ink", "jam", "lid", "fan", "tab", "log", "pin"]
  rng.shuffle(edit all)
  all[..1 + rng.below(4)].join(" ")
}

fn take_step(
  edit model: List<ModelThread>,
  edit rng: random.Rng,
  member: TestClient,
  moderator: TestClient,
) {
  (text, kind) = (some_words(edit rng), rng.below(10))
  if kind < 3 or model.is_empty() {
    id = asks(member, text)
    return model.push(ModelThread { id, leads_to: id, titles: [text] })
  }

  at = rng.below(model.size)
  (id, main_id) = (model[at].id, model[rng.below(model.size)].leads_to)
  match kind {
    3..=5 => if proposes(member, moderator, id, text, is_accepted: kind != 3) {
      model[at].titles.push(text)
    }
    6 | 7 => {
      if id == main_id or model[at].leads_to != id { return }
      merges(moderator, id, main_id)
      for edit thread in model {
        if thread.leads_to == id { thread.leads_to = main_id }
      }
    }
    8 => {
      reopens(moderator, id)
      model[at].leads_to = id
    }
    else => {
      deletes(moderator, id)
      model.retain(thread => thread.id != id)
      for edit thread in model {
        if thread.leads_to == id { thread.leads_to = thread.id }
      }
    }
  }
}

// Returns whether the wording was attached.
fn proposes(
  member: TestClient,
  moderator: TestClient,
  id: Int,
  text: Str,
  is_accepted: Bool,
) -> Bool {
  if member.send(Server.wordings.solved(id, text)) is not :waiting { return false }
  seen = newest_proposal(moderator)
  if is_accepted {
    return moderator.send(Server.review.attach(seen, text)) is :attached
  }

  moderator.send(Server.review.decline(seen))
  false
}

test "the search agrees with a plain model" with scenarios {
  set_time_limit(2m)
  play(() => {
    (member, moderator) = (joined("ann"), signed_in("admin"))
    var model = List<ModelThread>(), rng = random.new(each(1, 2, 3))
    for _ in 0..120 {
      take_step(edit model, edit rng, member, moderator)
      question = some_words(edit rng)
      expect finds(member, question) == expected(model, question)
    }
  })
}
