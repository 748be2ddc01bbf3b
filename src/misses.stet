// Which threads people most often fail to find.
import fields
import server/backend { Now, Staff, User }
import ./access { Viewer }
import ./state { State }
import ./titles

pub type Period = week | month | ever

// `missed_by` and `found_by` count people, and someone who did both counts as having missed it.
pub data HardToFind {
  id: Int,
  title: Text,
  missed_by: Int,
  found_by: Int,
  duplicates: Int,
  failed_searches: Int,
  extra_titles: Int,
  last_missed_at: Moment,
}

pub HardToFind is fields.Fields

type Outcome = found | not_listed | asked_again

// One time that someone had the problem that a main thread is about.
data Attempt { main_id: Int, member_id: Text, outcome: Outcome, at: Moment }

export query hard_to_find(staff: Staff, now: Now, db: State, period: Period) -> List<HardToFind> {
  var by_thread = Map<Int, List<Attempt>>()
  for attempt in searches(db, access.viewer(User.of_staff(staff))) + repeated_questions(db) {
    if is_within(period, now - attempt.at) {
      by_thread.get_or_insert(attempt.main_id, []).push(attempt)
    }
  }

  rows = by_thread.keys().filter_map(id => tally(db, id, by_thread[id]))
  rows.sorted_by(row => (-row.missed_by, row.found_by, row.id))
}

fn is_within(period: Period, age: Duration) -> Bool {
  match period {
    :week => age <= 24h * 7
    :month => age <= 24h * 30
    :ever => true
  }
}

// A declined wording may have had nothing to do with its thread, so it can't count as a miss.
fn searches(db: State, viewer: Viewer) -> List<Attempt> {
  db.wordings.all().keys().filter_map(id => {
    (member_id, wording) = access.wording(db, viewer, id)
    outcome: Outcome = if wording.place is none { :not_listed } else { :found }
    if outcome is :not_listed and wording.status is :declined { return none }
    some(Attempt {
      main_id: db.main_of(wording.thread_id),
      member_id,
      outcome,
      at: wording.sent_at,
    })
  })
}

// Nobody fails to find a thread that wasn't there yet, and a double post isn't a failure either.
fn repeated_questions(db: State) -> List<Attempt> {
  db.duplicates.all().keys().filter_map(id => {
    main_id = db.main_of(id)
    (duplicate, main) = (access.thread(db, id), access.thread(db, main_id))
    if id < main_id or duplicate.author_id == main.author_id { return none }
    some(Attempt {
      main_id,
      member_id: duplicate.author_id,
      outcome: :asked_again,
      at: duplicate.asked_at,
    })
  })
}

// Returns none if nobody missed the thread.
fn tally(db: State, id: Int, attempts: [Attempt]) -> HardToFind? {
  misses = attempts.filter(it => it.outcome is not :found)
  last_missed_at = try misses.map(it => it.at).max()
  attached = titles.of(db, id)
  HardToFind {
    id,
    title: access.thread(db, id).title,
    missed_by: people_in(misses),
    found_by: people_in(attempts) - people_in(misses),
    duplicates: misses.count(it => it.outcome is :asked_again),
    failed_searches: misses.count(it => it.outcome is :not_listed),
    extra_titles: attached.duplicates.size + attached.wordings.size,
    last_missed_at,
  }
}

fn people_in(attempts: [Attempt]) -> Int { Set.of(attempts.map(it => it.member_id)).size }
