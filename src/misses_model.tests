// Compares the figures under Hard to find with a plain model, while people use the forum at random.
// The model is written from NOTES.md. It takes only ids from the server, and works out for itself
// what each search listed and what became of each wording.
import calls { Edit, Seen }
import random
import server/scenarios { TestClient, wait }
import ./helpers { asks, deletes, joined, merges, reopens, signed_in }
import ./main { play }
import ./misses { HardToFind, Period }
import ./replies
import ./review { Proposal }
import ./search_model { ModelThread, some_words }
import ./threads
import ./wordings { Status }

const names: List<Text> = ["ann", "bo", "cy", "di"]

// Who did something, as a position in `names`, and in which hour.
data Act { member: Int, at: Moment }

data ModelWording {
  id: Text,
  thread_id: Int,
  text: Text,
  sent: Act,
  was_listed: Bool,
  status: Status,
}

// A thread's first title is its own.
data Model {
  threads: List<ModelThread> = [],
  asked: Map<Int, Act> = Map(),
  wordings: List<ModelWording> = [],
}

// The server's clock moves a little during each call. A test's calls take well under an hour in
// all.
fn hour_of(at: Moment) -> Moment { Moment.epoch() + 1h * (at.ms() / 3_600_000) }

fn have_same_words(one: Str, other: Str) -> Bool {
  one.words().list().sorted() == other.words().list().sorted()
}

fn Model.position(self, id: Int) -> Int {
  @threads.find_where(it => it.id == id) else panic("the model has no thread {id}")
}

fn Model.main_of(self, id: Int) -> Int { @threads[@position(id)].leads_to }

fn Model.titles_for(self, main_id: Int) -> List<Text> {
  @threads.filter(it => it.leads_to == main_id).flat_map(it => copy it.titles)
}

fn Model.knows(self, id: Int, text: Str) -> Bool {
  @titles_for(@main_of(id)).any(title => have_same_words(title, text))
}

// ## The report

fn Model.row(self, main: ModelThread, since: Moment) -> HardToFind? {
  later = @threads.filter(it => it.leads_to == main.id and it.id > main.id).map(it => @asked[it.id])
  repeats = later.filter(it => it.at >= since and it.member != @asked[main.id].member)
  solves = @wordings.filter(it => @main_of(it.thread_id) == main.id and it.sent.at >= since)
  failed = solves.filter(it => not it.was_listed and it.status is not :declined).map(it => it.sent)
  missed = repeats + failed

  var missed_by = 0, found_by = 0
  for member in 0..names.size {
    if missed.any(it => it.member == member) {
      missed_by += 1
    } else if solves.any(it => it.sent.member == member and it.was_listed) {
      found_by += 1
    }
  }

  HardToFind {
    id: main.id,
    title: main.titles[0],
    missed_by,
    found_by,
    duplicates: repeats.size,
    failed_searches: failed.size,
    extra_titles: @titles_for(main.id).size - 1,
    last_missed_at: try missed.map(it => it.at).max(),
  }
}

fn Model.report(self, since: Moment) -> List<HardToFind> {
  @threads
    .filter_map(main => @row(main, since))
    .sorted_by(it => (-it.missed_by, it.found_by, it.id))
}

// ## The steps, each of which is taken in both the server and the model

fn Model.ask(edit self, client: TestClient, act: Act, text: Str) {
  id = asks(client, text)
  @threads.push(ModelThread { id, leads_to: id, titles: [text] })
  @asked[id] = act
}

fn Model.solve(edit self, client: TestClient, sent: Act, thread_id: Int, text: Str) {
  call = Server.wordings.solved(thread_id, text)
  status: Status = if @knows(thread_id, text) { :known } else { :waiting }
  earlier = @wordings.filter(
    it => it.sent.member == sent.member and @main_of(it.thread_id) == @main_of(thread_id)
  )

  repeats = earlier.filter(it => have_same_words(it.text, text))
  if repeats.last_where(it => it.status is not :known or status is :known) is some(same) {
    expect client.send(call) == same.status
    return
  }

  if status is :waiting and earlier.count(it => it.status is :waiting) >= 5 {
    expect client.send(call) fails e and e.message.contains("already waiting")
    return
  }

  expect client.send(call) == status
  @wordings.retain(it => it.id != repeats.last()?.id)
  was_listed = search_model.expected(@threads, text).any(it => it.0 == @main_of(thread_id))
  id = copy client.send(Server.wordings.mine())[0].id
  @wordings.push(ModelWording { id, thread_id, text, sent, was_listed, status })
}

// Attaches or declines a wording that's waiting. Otherwise reconsiders it, or takes it off.
fn Model.review(edit self, moderator: TestClient, index: Int, is_in_favor: Bool) {
  ModelWording { id, thread_id, text, status, .. } = copy @wordings[index]
  (at, main) = (@position(thread_id), copy @threads[@position(@main_of(thread_id))])
  seen = Seen.of(Proposal { id, text, thread_id: main.id, thread_title: main.titles[0] })
  if status is :attached {
    @threads[at].titles.remove(
      @threads[at].titles.find_last_where(it => it == text) else panic("it's attached")
    )
  }

  @wordings[index].status = match (status, is_in_favor) {
    (:waiting, true) => {
      outcome: Status = if @knows(thread_id, text) { :known } else { :attached }
      expect moderator.send(Server.review.attach(seen, text)) == outcome
      if outcome is :attached { @threads[at].titles.push(text) }
      outcome
    }
    (:waiting, false) => {
      moderator.send(Server.review.decline(seen))
      :declined
    }
    (:attached, false) => {
      moderator.send(Server.review.detach(id))
      :declined
    }
    else => {
      moderator.send(Server.review.reconsider(id))
      :waiting
    }
  }
}

fn Model.withdraw(edit self, members: [TestClient], index: Int) {
  if @wordings[index].status is :attached { return }
  wording = @wordings.remove(index)
  members[wording.sent.member].send(Server.wordings.withdraw(wording.id))
}

fn Model.merge(edit self, moderator: TestClient, id: Int, main_id: Int) {
  if id == main_id or @main_of(id) != id { return }
  merges(moderator, id, main_id)
  for edit thread in @threads {
    if thread.leads_to == id { thread.leads_to = main_id }
  }
}

fn Model.reopen(edit self, moderator: TestClient, id: Int) {
  reopens(moderator, id)
  @threads[@position(id)].leads_to = id
}

fn Model.reword(edit self, moderator: TestClient, id: Int, text: Str) {
  at = @position(id)
  _ = moderator.send(Server.threads.reword(id, Edit.of(@threads[at].titles[0], text)))
  @threads[at].titles[0] = text
}

fn Model.delete(edit self, moderator: TestClient, id: Int) {
  deletes(moderator, id)
  @threads.retain(it => it.id != id)
  @wordings.retain(it => it.thread_id != id)
  for edit thread in @threads {
    if thread.leads_to == id { thread.leads_to = thread.id }
  }
}

fn Model.take_step(edit self, edit rng: random.Rng, members: [TestClient], moderator: TestClient) {
  (text, kind) = (some_words(edit rng), rng.below(32))
  act = Act { member: rng.below(members.size), at: hour_of(Clock.now()) }
  if kind < 5 or @threads.is_empty() { return @ask(members[act.member], act, text) }

  (id, other_id) = (@threads[rng.below(@threads.size)].id, @threads[rng.below(@threads.size)].id)
  match kind {
    5..=7 => @merge(moderator, id, @main_of(other_id))
    8 => @reopen(moderator, id)
    9 => @reword(moderator, id, text)
    10 => @delete(moderator, id)
    11 if not @wordings.is_empty() => @withdraw(members, rng.below(@wordings.size))
    12..=18 if not @wordings.is_empty() =>
      @review(moderator, rng.below(@wordings.size), is_in_favor: rng.below(2) == 0)
    19 | 20 if @main_of(id) == id => members[act.member].send(Server.replies.add(id, "Me too."))
    else => @solve(members[act.member], act, id, text)
  }
}

// Each run takes about a second.
type Seed = Int where 0 <= it < 40

const periods: List<(Period, Int)> = [(:week, 7), (:month, 30), (:ever, 9_999)]

test "Hard to find agrees with a plain model" (seed: Seed) with scenarios {
  set_time_limit(5m)
  play(() => {
    for name in names { _ = joined(name) }
    var model = Model {}, rng = random.new(seed)

    // These pauses put some steps an hour inside each period, and some an hour outside it.
    for pause in [2h, 550h, 2h, 167h, 0h] {
      (members, moderator) = (names.map(name => signed_in(name)), signed_in("admin"))
      for _ in 0..30 {
        model.take_step(edit rng, members, moderator)
        for (period, days) in periods {
          rows = moderator.send(Server.misses.hard_to_find(period))
          expect rows.map(row => HardToFind { ..row, last_missed_at: hour_of(row.last_missed_at) })
            == model.report(hour_of(Clock.now()) - 24h * days)
        }
      }

      wait(pause)
    }
  })
}
