// Gathers the titles that share a word with a question. The code goes by the indexes, and its
// claims go by the rows.
import ./ranking { Match }
import ./state { State }
import ./words

// Whether this text is saved as that thread's own title, or as one of its extra titles.
pub spec fn is_title(db: State, thread_id: Int, text: Text) -> Bool {
  db.threads.row(thread_id)?.title == text or any id: Text {
    db.extra_titles.row(id) is some(extra) and extra.thread_id == thread_id and extra.text == text
  }
}

pub spec fn shares_a_word(asked: [Text], title: Text) -> Bool {
  any word in asked { words.of(title).has(word) }
}

// A duplicate's titles count for its main thread.
pub spec fn score(db: State, asked: [Text], thread_id: Int, title: Text) -> Match {
  main_id = db.duplicates.row(thread_id)?.main_id else thread_id
  ranking.compare(asked, main_id, title, words.of(title))
}

// Whether this is the score of one saved title, which shares a word with the question.
pub spec fn is_match(db: State, asked: [Text], found: Match) -> Bool {
  shares_a_word(asked, found.title) and any id: Int {
    is_title(db, id, found.title) and found == score(db, asked, id, found.title)
  }
}

// Every title that shares a word with the question, whether it's a thread's own or an extra one.
pub fn titles(db: State, asked: [Text]) -> List<Match> {
  claim every found in result { is_match(db, asked, found) }
  claim every id: Int {
    every title: Text {
      if is_title(db, id, title) and shares_a_word(asked, title) {
        result.has(score(db, asked, id, title))
      }
    }
  }

  gathered = titles_with_any(db, asked)
  var matches = List<Match>()
  for done, (thread_id, title) in gathered {
    invariant every found in matches { is_match(db, asked, found) }
    invariant every earlier in gathered[..done] {
      matches.has(score(db, asked, earlier.0, earlier.1))
    }

    matches.push(ranking.compare(asked, db.main_of(thread_id), title, words.of(title)))
  }

  prove every id: Int {
    every title: Text {
      if is_title(db, id, title) and shares_a_word(asked, title) { gathered.has((id, title)) }
    }
  }

  matches
}

// Each title comes with the id of the thread that it's saved on.
fn titles_with_any(db: State, asked: [Text]) -> List<(Int, Text)> {
  claim every found: (Int, Text) {
    result.has(found) == (is_title(db, found.0, found.1) and shares_a_word(asked, found.1))
  }

  var gathered = Set<(Int, Text)>()
  for done, word in asked {
    invariant every found: (Int, Text) {
      gathered.has(found)
        == (is_title(db, found.0, found.1) and shares_a_word(asked[..done], found.1))
    }

    gathered.extend(titles_with(db, word))
  }

  gathered.into_list()
}

fn titles_with(db: State, word: Text) -> List<(Int, Text)> {
  claim every found: (Int, Text) {
    result.has(found) == (is_title(db, found.0, found.1) and words.of(found.1).has(word))
  }

  own_titles_with(db, word) + extra_titles_with(db, word)
}

fn own_titles_with(db: State, word: Text) -> List<(Int, Text)> {
  claim every found in result {
    is_title(db, found.0, found.1) and words.of(found.1).has(word)
  }

  claim every id: Int {
    if db.threads.row(id) is some(thread) and words.of(thread.title).has(word) {
      result.has((id, thread.title))
    }
  }

  // This reads just the titles, since a thread's details can be long.
  ids = db.threads.all_with_key(it => it.word, word).keys()
  prove every id: Int {
    if db.threads.row(id) is some(thread) and words.of(thread.title).has(word) {
      db.threads.rows_with(it => it.word, word).has(id) and ids.has(id)
    }
  }

  ids.map(
    id => (
      id,
      db.threads.read(id, thread => Text(thread.title)) else panic("the index has just found it"),
    )
  )
}

fn extra_titles_with(db: State, word: Text) -> List<(Int, Text)> {
  claim every found in result {
    is_title(db, found.0, found.1) and words.of(found.1).has(word)
  }

  claim every id: Text {
    if db.extra_titles.row(id) is some(extra) and words.of(extra.text).has(word) {
      result.has((extra.thread_id, extra.text))
    }
  }

  extras = db.extra_titles.all_with_key(it => it.word, word).values()
  extras.map(extra => (extra.thread_id, Text(extra.text)))
}
