import test_tabs
import server/scenarios { checkpoint, kill, start, wait }
import ./helpers { followed_by, mails_to, merges, news_of, posts, unfollows }
import ./old_forums { play_upgraded }

test "in a forum saved earlier, people follow their own posts and those posts' main threads"
    with scenarios {
  play_upgraded(:ordinary, (ann, bo, cy, mo) => {
    expect followed_by(ann) == [1] and followed_by(bo) == [1, 2]
    expect followed_by(cy) == [1] and followed_by(mo) == [3]

    // Bo's thread only moves along, and a restart doesn't make follows of that.
    for member in [bo, cy] { unfollows(member, 1) }
    merges(mo, 1, 3)
    kill()
    start([])
    expect followed_by(ann) == [1, 3] and followed_by(bo) == [2] and followed_by(cy).is_empty()
  })
}

test "nothing in a forum saved earlier is news" with scenarios, test_tabs {
  set_time_limit(2m)
  play_upgraded(:ordinary, (ann, bo, cy, mo) => {
    since = checkpoint()
    expect [ann, bo, cy, mo].all(member => news_of(member).is_empty())
    wait(26h)
    expect since.outgoing_calls("MAIL").is_empty()

    unfollows(cy, 1)
    kill()
    start([])
    posts(mo, 1)
    expect news_of(ann) == ["Printer is offline: 1 new reply"] and news_of(bo) == news_of(ann)
    expect news_of(cy).is_empty()
    wait(70m)
    expect mails_to("ann", since).size == 1 and mails_to("cy", since).is_empty()
  })
}
