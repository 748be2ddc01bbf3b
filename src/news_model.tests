// Compares everyone's Updates with a plain model while people act at random. The real thing works
// from bookmarks, and the model hands each piece of news to each follower as it happens.
import calls { Edit, Seen }
import random
import tasks
import server/scenarios { TestClient, kill, start, stored_rows, wait }
import ./clearing { Shown }
import ./helpers {
  asks, cast, chooses, deletes, follows, merges, reopens, replies_to, unchooses, unfollows,
}
import ./main { play }
import ./replies { Reply }
import ./threads
import ./updates

type Kind = reply(Int) | answer_chosen | attached

// People are given by their position in the cast, and times by the step's number.
data Item { person: Int, thread_id: Int, kind: Kind, time: Int }

data Model {
  main_of: Map<Int, Int> = Map(),  // for every thread
  answers: Map<Int, Int> = Map(),
  replies: List<(Int, Reply)> = [],             // with their authors
  is_following: Map<(Int, Int), Bool> = Map(),  // by person and thread
  items: List<Item> = [],
  time: Int = 0,
}

fn Model.tell(edit self, actor: Int, thread_id: Int, kind: Kind) {
  for person in 0..4 {
    if person != actor and @is_following.get((person, thread_id)) == true {
      @items.push(Item { person, thread_id, kind, time: @time })
    }
  }
}

fn Model.take_back(edit self, thread_id: Int, kind: Kind) {
  @items.retain(it => it.thread_id != thread_id or it.kind != kind)
}

// The thread, its new replies, whether its answer is news, and what it's newly attached to.
type Row = (Int, Int, Bool, Int?)

fn Model.rows(self, person: Int) -> List<Row> {
  var rows = List<(Int, Row)>()
  for id, main_id in @main_of {
    own = @items.filter(it => it.person == person and it.thread_id == id)
    latest = own.map(it => it.time).max() else continue
    attached_to = if own.any(it => it.kind is :attached) { some(main_id) } else { none }
    is_answered = own.any(it => it.kind is :answer_chosen)
    rows.push((-latest, (id, own.count(it => it.kind is :reply(_)), is_answered, attached_to)))
  }

  rows.sorted_by(it => (it.0, it.1.0)).map(it => it.1)
}

fn real_rows(member: TestClient) -> List<Row> {
  listed = member.send(Server.updates.list(1)).updates
  expect member.send(Server.updates.count()) == listed.size
  listed.map(
    it => (it.thread.id, it.new_replies, it.shown.choice_id is not none, it.attached_to?.id)
  )
}

const mo = 3

fn change_a_thread(edit model: Model, edit rng: random.Rng, people: [TestClient], id: Int) {
  (person, is_main) = (rng.below(4), model.main_of[id] == id)
  match rng.below(20) {
    0..=9 if is_main => {
      reply = replies_to(people[person], id, "Kick it.")
      model.tell(person, id, :reply(reply.id))
      model.is_following[(person, id)] = true
      model.replies.push((person, reply))
    }
    10 | 11 if is_main => {
      follows(people[person], id)
      model.is_following[(person, id)] = true
    }
    12 | 13 => {
      unfollows(people[person], id)
      model.is_following[(person, id)] = false
      model.items.retain(it => it.person != person or it.thread_id != id)
    }
    14..=17 if is_main =>
      attach(edit model, people[mo], id, model.main_of.values()[rng.below(model.main_of.size)])
    17 | 18 => reopen(edit model, people[mo], id)
    19 => delete(edit model, people[mo], id)
    else => {}
  }
}

fn attach(edit model: Model, moderator: TestClient, id: Int, main_id: Int) {
  if id == main_id { return }
  merges(moderator, id, main_id)
  for other_id in model.main_of.keys() {
    if model.main_of[other_id] == id { model.main_of[other_id] = main_id }
  }

  model.tell(mo, id, :attached)
  for person in 0..4 {
    if model.is_following.get((person, id)) == true
        and not model.is_following.has((person, main_id)) {
      model.is_following[(person, main_id)] = true
    }
  }
}

fn reopen(edit model: Model, moderator: TestClient, id: Int) {
  reopens(moderator, id)
  model.main_of[id] = id
  model.take_back(id, :attached)
}

fn delete(edit model: Model, moderator: TestClient, id: Int) {
  deletes(moderator, id)
  model.main_of.retain((other_id, _) => other_id != id)
  model.replies.retain(it => it.1.thread_id != id)
  model.is_following.retain((key, _) => key.1 != id)
  model.items.retain(it => it.thread_id != id)
  for other_id in model.main_of.keys() {
    if model.main_of[other_id] != id { continue }
    model.main_of[other_id] = other_id
    model.take_back(other_id, :attached)
  }
}

fn change_a_reply(edit model: Model, edit rng: random.Rng, people: [TestClient]) {
  at = rng.below(model.replies.size)
  (author, reply) = copy model.replies[at]
  (id, kind) = (reply.thread_id, rng.below(6))
  was_answer = model.answers.get(id) == reply.id
  if kind == 0 {
    text: Text = "Edited at {model.time}"
    _ = people[author].send(Server.replies.update(id, reply.id, Edit.of(reply.text, text)))
    model.replies[at].1.text = text
  } else if kind <= 3 {
    chooses(people[mo], reply)
    if was_answer { return }
    model.answers[id] = reply.id
    model.take_back(id, :answer_chosen)
    model.tell(mo, id, :answer_chosen)
  } else {
    if kind == 4 {
      unchooses(people[mo], reply)
    } else {
      people[author].send(Server.replies.delete(Seen.of(reply)))
      _ = model.replies.remove(at)
      model.take_back(id, :reply(reply.id))
    }

    if was_answer {
      _ = model.answers.swap_remove(id)
      model.take_back(id, :answer_chosen)
    }
  }
}

// What a screen showed someone, which they may only mark some steps later.
data Screen { person: Int, shown: List<Shown>, items: List<Item>, of_duplicates: List<Item> = [] }

fn mark(edit model: Model, member: TestClient, screen: Screen) {
  member.send(Server.updates.mark_read(screen.shown))
  still_listed = screen.of_duplicates.filter(it => {
    model.main_of.get(it.thread_id) == screen.shown[0].thread_id
  })

  model.items.retain(it => not screen.items.has(it) and not still_listed.has(it))
}

fn look_at_updates(model: Model, member: TestClient, person: Int) -> Screen {
  shown = member.send(Server.updates.list(1)).updates.map(it => copy it.shown)
  Screen { person, shown, items: model.items.filter(it => it.person == person) }
}

// This shows just some of the replies, as one page of a long thread does.
fn look_at_thread(
  model: Model,
  edit rng: random.Rng,
  member: TestClient,
  person: Int,
  id: Int,
) -> Screen {
  page = member.send(Server.replies.list(id, 1))
  own = model.items.filter(it => it.person == person and it.thread_id == id)
  for listed in page.replies {
    expect listed.is_new == own.any(it => it.kind == :reply(listed.reply.id))
  }

  reply_ids = page.replies.filter(it => it.is_new and rng.below(2) == 0).map(it => it.reply.id)
  question = member.send(Server.threads.question(id))
  shown = Shown {
    thread_id: id,
    reply_ids,
    choice_id: page.new_choice_id,
    attachment_id: question.new_attachment_id,
    duplicates: question.news_of_duplicates,
  }

  elsewhere = model.items.filter(it => it.person == person and it.thread_id != id)
  Screen {
    person,
    shown: [shown],
    items: own.filter(it => it.kind is not :reply(reply_id) or reply_ids.has(reply_id)),
    of_duplicates: elsewhere.filter(
      it => model.main_of[it.thread_id] == id and it.kind is not :reply(_)
    ),
  }
}

fn take_step(
  edit model: Model,
  edit screens: List<Screen>,
  edit rng: random.Rng,
  people: [TestClient],
) {
  (person, kind) = (rng.below(4), rng.below(24))
  if model.main_of.size < 4 {
    id = asks(people[person], "Printer")
    model.main_of[id] = id
    model.is_following[(person, id)] = true
    return
  }

  id = model.main_of.keys()[rng.below(model.main_of.size)]
  match kind {
    0..=4 if not model.replies.is_empty() => change_a_reply(edit model, edit rng, people)
    5 | 6 => screens.push(look_at_thread(model, edit rng, people[person], person, id))
    7 => screens.push(look_at_updates(model, people[person], person))
    8..=11 if not screens.is_empty() => {
      screen = screens.remove(rng.below(screens.size))
      mark(edit model, people[screen.person], screen)
    }
    else => change_a_thread(edit model, edit rng, people, id)
  }
}

test "everyone's news agrees with a plain model" with scenarios {
  set_time_limit(5m)
  play(() => {
    (ann, bo, cy, moderator) = cast()
    people = [ann, bo, cy, moderator]
    var model = Model {}, screens = List<Screen>(), rng = random.new(each(1, 2, 3, 4))
    for time in 1..=200 {
      wait(100ms)
      model.time = time
      take_step(edit model, edit screens, edit rng, people)
      for person, member in people { expect real_rows(member) == model.rows(person) }
      if time == 100 {
        kill()
        start([])
      }
    }

    expect stored_rows("follows").size == model.is_following.size
  })
}

// The histories above seldom open a main thread while its duplicates have news.
test "so does the news of duplicates, while they're attached, moved, reopened and read"
    with scenarios {
  set_time_limit(5m)
  play(() => {
    (ann, bo, cy, moderator) = cast()
    people = [ann, bo, cy, moderator]
    var model = Model {}, screens = List<Screen>(), rng = random.new(each(1, 2, 3))
    var marked_count = 0
    for time in 1..=200 {
      wait(100ms)
      model.time = time
      (person, id) = (rng.below(3), model.main_of.keys().get(rng.below(4)))
      match (rng.below(8), id) {
        (0, some(any_id)) => reopen(edit model, moderator, any_id)
        (1 | 2, some(any_id)) if model.main_of[any_id] == any_id => attach(
          edit model,
          moderator,
          any_id,
          model.main_of.values()[rng.below(model.main_of.size)],
        )
        (3 | 4, some(any_id)) => screens.push(
          look_at_thread(model, edit rng, people[person], person, model.main_of[any_id])
        )
        (5, _) if not screens.is_empty() => {
          screen = screens.remove(screens.size - 1)
          marked_count += screen.of_duplicates.size
          mark(edit model, people[screen.person], screen)
        }
        else => take_step(edit model, edit screens, edit rng, people)
      }

      for position, member in people { expect real_rows(member) == model.rows(position) }
    }

    expect marked_count > 0
  })
}

test "replies that come while someone marks their news read, from two devices, all stay new"
    with scenarios {
  set_time_limit(2m)
  play(() => {
    (ann, bo, cy, _) = cast()
    id = asks(ann, "Printer")
    ids = List.filled_by(3, _ => replies_to(bo, id, "Kick it.").id)
    simulate(
      only: [],
      () => tasks.all(
        () => ann.send(Server.updates.mark_read([
          Shown { thread_id: id, through_reply_id: ids[0] },
        ])),
        () => ann.send(Server.updates.mark_read([Shown { thread_id: id, reply_ids: [ids[2]] }])),
        () => bo.send(Server.replies.add(id, "Harder.")),
        () => cy.send(Server.replies.add(id, "Don't.")),
      ),
    )

    marks = ann.send(Server.replies.list(id, 1)).replies.map(it => it.is_new)
    expect marks == [false, true, false, true, true] and real_rows(ann) == [(id, 3, false, none)]
  })
}
