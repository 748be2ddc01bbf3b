import test_tabs
import server/members
import server/private_rows { Private }
import server/saved_state
import server/scenarios { TestClient, checkpoint, kill, start, wait }
import server/store
import ./helpers { followed_by, mails_to, merges, news_of, posts, signed_in, unfollows }
import ./main
import ./roles { Role }
import ./state { Duplicate, ExtraTitle, Reply, Thread, Wording }

// The tables that the last release saved this forum in.
pub type EarlierState {
  pub names: store.Table<Text, Text> = store.Table(),
  pub threads: store.Table<Int, Thread> = store.Table(),
  pub replies: store.Table<(Int, Int), Reply> = store.Table(),
  pub duplicates: store.Table<Int, Duplicate> = store.Table(),
  pub wordings: store.Table<Text, Private<Wording>> = store.Table(),
  pub extra_titles: store.Table<Text, ExtraTitle> = store.Table(),
  pub last_thread_id: Int = 0,
  pub last_reply_id: Int = 0,
}

pub EarlierState is store.Tables

pub EarlierState is saved_state.Stored {
  keeps_members = true
  keeps_jobs = true

  fn rules(_before: EarlierState, _after: EarlierState, edit _tx: saved_state.Tx) {}
}

pub const earlier = saved_state.Database<EarlierState>.new()

pub fn add_person(name: Str, role: Role) -> Text {
  password = members.hash_password("a-password", earlier)
  earlier.change(rules.no_caller(), (db, tx) => {
    id = copy members.add_account(edit tx, "{name}@example.com", password, earlier).id
    members.confirm_address(edit tx, id, "{name}@example.com", members.allowed_by_app(), earlier)
    members.set_role(edit tx, id, role.rank(), members.allowed_by_app(), earlier)
    db.names.insert(id, name)
    id
  })
}

// Ann asked thread 1 and Cy replied, and Bo's thread 2 was attached to it. Mo asked thread 3.
fn save_earlier_forum() {
  with saved_state.Store = earlier.open(state.store_options) {
    (ann, bo, cy) =
      (add_person("ann", :member), add_person("bo", :member), add_person("cy", :member))
    mo = add_person("mo", :moderator)
    earlier.change(rules.no_caller(), (db, tx) => {
      asked = [(ann, "Printer is offline"), (bo, "Cannot print anything"), (mo, "Forum rules")]
      for (author_id, title) in asked {
        db.last_thread_id += 1
        thread = Thread { author_id, title, details: "", asked_at: tx.now, active_at: tx.now }
        db.threads.insert(db.last_thread_id, thread)
      }

      db.last_reply_id = 1
      db.replies.insert((1, 1), Reply { author_id: cy, text: "Kick it.", posted_at: tx.now })
      _ = db.threads.update(1, thread => { thread.answer_id = 1 })
      db.duplicates.insert(2, Duplicate { main_id: 1 })
    })

    earlier.close()
  }
}

fn either_release() -> u8 {
  if Env.get("RELEASE") != "earlier" { return main.main() }
  save_earlier_forum() catch e { panic("the earlier forum wasn't saved: {e}") }
  0
}

// Plays a scene that begins just after the upgrade. It's given Ann, Bo, Cy and Mo.
fn play_upgraded(scene: fn(TestClient, TestClient, TestClient, TestClient)) {
  scenarios.run(either_release, autostart: false, settings: main.scene_settings(), () => {
    expect scenarios.run_command("RELEASE=earlier DATA=data").exit_code == 0
    start([])
    scene(signed_in("ann"), signed_in("bo"), signed_in("cy"), signed_in("mo"))
  })
}

test "in a forum saved earlier, people follow their own posts and those posts' main threads"
    with scenarios {
  play_upgraded((ann, bo, cy, mo) => {
    expect followed_by(ann) == [1] and followed_by(bo) == [1, 2]
    expect followed_by(cy) == [1] and followed_by(mo) == [3]

    // Bo's thread only moves along, and a restart doesn't make follows of that.
    for member in [bo, cy] { unfollows(member, 1) }
    merges(mo, 1, 3)
    kill()
    start([])
    expect followed_by(ann) == [1, 3] and followed_by(bo) == [2] and followed_by(cy).is_empty()
  })
}

// The ticket's case 8.
test "nothing in a forum saved earlier is news" with scenarios, test_tabs {
  set_time_limit(2m)
  play_upgraded((ann, bo, cy, mo) => {
    since = checkpoint()
    expect [ann, bo, cy, mo].all(member => news_of(member).is_empty())
    wait(26h)
    expect since.outgoing_calls("MAIL").is_empty()

    unfollows(cy, 1)
    kill()
    start([])
    posts(mo, 1)
    expect news_of(ann) == ["Printer is offline: 1 new reply"] and news_of(bo) == news_of(ann)
    expect news_of(cy).is_empty()
    wait(70m)
    expect mails_to("ann", since).size == 1 and mails_to("cy", since).is_empty()
  })
}
