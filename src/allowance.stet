// How much one member may add in a day. Anyone can join, every row is held in memory, and a search
// takes longer for each title that shares a word. `State` applies this to every change.
import ./state { State }

// Far more than the busiest helper writes by hand.
const most_per_day = 300

// A member's day starts with the first thing that they add after their last one has ended.
pub data Day { started_at: Moment, rows_added: Int }

fn row_count(db: State) -> Int {
  db.threads.size() + db.replies.size() + db.wordings.size() + db.flags.size()
}

// Deleting gives nothing back.
pub fn count_new_rows(before: State, edit after: State, member_id: Str, now: Moment) {
  added = row_count(after) - row_count(before)
  if added <= 0 { return }

  var day = after.days.get(member_id) else Day { started_at: now, rows_added: 0 }
  if now - day.started_at >= 24h { day = Day { started_at: now, rows_added: 0 } }
  day.rows_added += added
  after.days.put(member_id, day)
}

pub fn is_within_limit(before: State, after: State) -> Bool {
  after.days.all_new_values(before.days, day => day.rows_added, count => count <= most_per_day)
}
