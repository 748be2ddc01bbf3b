// Forums that were saved before there was following, or any rule about emoji. A scene can start on
// one, to show that it still opens.
import server/members
import server/private_rows { Private }
import server/rules
import server/saved_state
import server/saved_state { Tx }
import server/scenarios { TestClient, start }
import server/store
import ./helpers { signed_in }
import ./main
import ./roles { Role }
import ./state { Duplicate, ExtraTitle, Reply, Thread, Wording }

pub type OldForum = ordinary | emoji_titles | many_blank_titles

// Saves the forum, starts today's server on it, and plays a scene with Ann, Bo, Cy and Mo.
pub fn play_upgraded(forum: OldForum, scene: fn(TestClient, TestClient, TestClient, TestClient)) {
  scenarios.run(save_or_serve, autostart: false, settings: main.scene_settings(), () => {
    expect scenarios.run_command("OLD_FORUM={forum.name} DATA=data").exit_code == 0
    start([])
    scene(signed_in("ann"), signed_in("bo"), signed_in("cy"), signed_in("mo"))
  })
}

// A scene runs just one program, so this one stands for both the old server and today's.
fn save_or_serve() -> u8 {
  name = Env.get("OLD_FORUM") else return main.main()
  forum = OldForum.from_name(name) else panic("`play_upgraded` names a forum")
  save(forum) catch e { panic("the old forum wasn't saved: {e}") }
  0
}

fn save(forum: OldForum) {
  with saved_state.Store = old_database.open(state.store_options) {
    (ann, bo, cy) =
      (add_person("ann", :member), add_person("bo", :member), add_person("cy", :member))
    mo = add_person("mo", :moderator)
    old_database.change(rules.no_caller(), (db, tx) => match forum {
      :ordinary => add_ordinary_posts(edit db, tx, ann, bo, cy, mo)
      :emoji_titles => add_emoji_titles(edit db, tx, ann)
      :many_blank_titles => add_many_blank_titles(edit db, edit tx, ann)
    })

    old_database.close()
  }
}

// ## What each forum has

// Ann asked thread 1 and Cy answered it, and Bo's thread 2 was attached to it. Mo asked thread 3.
fn add_ordinary_posts(edit db: OldState, tx: Tx, ann: Text, bo: Text, cy: Text, mo: Text) {
  add_thread(edit db, tx, ann, "Printer is offline")
  add_thread(edit db, tx, bo, "Cannot print anything")
  add_thread(edit db, tx, mo, "Forum rules")
  db.last_reply_id = 1
  db.replies.insert((1, 1), Reply { author_id: cy, text: "Kick it.", posted_at: tx.now })
  _ = db.threads.update(1, thread => { thread.answer_id = 1 })
  db.duplicates.insert(2, Duplicate { main_id: 1 })
}

// A character that shows nothing, but once counted as a word.
pub const blank = "\u{17b4}"

fn add_emoji_titles(edit db: OldState, tx: Tx, author_id: Text) {
  for title in ["⚠\u{fe0f}Printer offline", "Help ⚠\u{fe0f}", blank] {
    add_thread(edit db, tx, author_id, title)
  }
}

// Threads 3 to 6 have blank titles, and 3 and 4 each have a blank wording waiting and one attached.
fn add_many_blank_titles(edit db: OldState, edit tx: Tx, author_id: Text) {
  add_emoji_titles(edit db, tx, author_id)
  for _ in 4..=6 { add_thread(edit db, tx, author_id, "{blank} \u{3164}") }
  for thread_id in [3, 4] {
    waiting = Wording { thread_id, text: blank, sent_at: tx.now, place: none, status: :waiting }
    db.wordings.insert(tx.new_id(), Private(author_id, waiting))
    id = tx.new_id()
    db.wordings.insert(id, Private(author_id, Wording { ..waiting, status: :attached }))
    db.extra_titles.insert(id, ExtraTitle { thread_id, text: blank })
  }
}

fn add_thread(edit db: OldState, tx: Tx, author_id: Text, title: Text) {
  db.last_thread_id += 1
  thread = Thread { author_id, title, details: "", asked_at: tx.now, active_at: tx.now }
  db.threads.insert(db.last_thread_id, thread)
}

// ## How it was saved

// The tables from before there was following. It has no rules, so it takes any title.
type OldState {
  names: store.Table<Text, Text> = store.Table(),
  threads: store.Table<Int, Thread> = store.Table(),
  replies: store.Table<(Int, Int), Reply> = store.Table(),
  duplicates: store.Table<Int, Duplicate> = store.Table(),
  wordings: store.Table<Text, Private<Wording>> = store.Table(),
  extra_titles: store.Table<Text, ExtraTitle> = store.Table(),
  last_thread_id: Int = 0,
  last_reply_id: Int = 0,
}

OldState is store.Tables

OldState is saved_state.Stored {
  keeps_members = true
  keeps_jobs = true

  fn rules(_before: OldState, _after: OldState, edit _tx: saved_state.Tx) {}
}

const old_database = saved_state.Database<OldState>.new()

fn add_person(name: Str, role: Role) -> Text {
  password = members.hash_password("a-password", old_database)
  old_database.change(rules.no_caller(), (db, tx) => {
    id = copy members.add_account(edit tx, "{name}@example.com", password, old_database).id
    members.confirm_address(
      edit tx,
      id,
      "{name}@example.com",
      members.allowed_by_app(),
      old_database,
    )
    members.set_role(edit tx, id, role.rank(), members.allowed_by_app(), old_database)
    db.names.insert(id, name)
    id
  })
}
