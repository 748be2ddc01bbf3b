# Every Way of Asking

A help forum where each duplicate question teaches the search another way that people describe the same problem. It's a web page and its server, written in Stet.

A member types a question and sees the threads that share the most words with it. They can say that one solved it, or go ahead and ask. Moderators attach the solved wordings and any duplicates to the main thread as extra titles, and see which threads people most often fail to find. People follow threads, and are told of what's new in them under Updates and by mail. SPEC.md is the brief, and NOTES.md has the rules.

    ADMIN_EMAIL=you@example.com ADMIN_PASSWORD=… stet run --watch    # serves http://127.0.0.1:8081
    stet prove --thorough
    stet test --thorough --scripts
    stet build && PROGRAM=tmp/main slow/following_at_size.py         # takes a minute or two
    stet build && PROGRAM=tmp/main slow/costly_posts.py              # takes about five, in Chromium

Those need Node 22.15 or later, and the tests that measure or scroll a screen need Chromium. Anyone can join, with a mailed code that `stet run` prints. The admin makes moderators under People, in the account menu. Admins can demote or disable each other.

## Long posts
A question or a reply starts folded, behind "Show all", if it has over 2,000 characters or over 200 points of formatting. A code block is 10 points. A link, a line of code and an invisible character in code are one each. Unfolded, it looks like any other post, except that past 2,000 points its code blocks are left as they were typed.

Some work waits until a post is near the screen: coloring its code, laying out a lot of lines or of text outside ASCII, and drawing its code blocks if it has over 100 points. In Chromium on a desktop, a page of the slowest posts that were tried took about a second, and up to 1.8 s while the machine was busy. Other browsers weren't timed.

## Which words match
A word matches its regular forms in -s, -es, -ed and -ing, so "use" finds "using" and "PC" finds "PCs". Words of one syllable that differ by a silent e stay apart: "filed" goes with "file", and "filled" with "fill". The rules go by spelling alone, so they have limits:
- Irregular forms don't match, such as "froze" and "freeze". A single letter has no forms, so "XS" doesn't match "X".
- A form that could be from two words goes with just one. "Skied" matches "ski" and not "sky", and "axes" matches "axe" and not "ax".
- A word that looks like a form of another is taken for one, so "news" matches "new", and "UPS" matches "up".
- A word of one letter takes a "++" or a "#" that comes directly after it, and ends there. So "C", "C++" and "C#" are three words, and "C++17" is "C++" and "17". All other symbols are ignored, emoji included, so "Notepad++" matches "Notepad", and "C+", "C #" and "C♯" all match "C". A letter has to be a word by itself, so "VC++" doesn't match "C++".
- A hyphen after one or two letters joins them to the next word, so that "Wi-Fi" matches "wifi". That's why "SD card" doesn't find "SD-card".
- A dot cuts a number in two, and the order of words doesn't count, so "1.2" matches "2.1".
- A silent e is ignored in a longer word, so "locale" matches "local". It's also ignored where a word's forms wouldn't show it, as after two consonants, so "forte" matches "fort".

src/endings.stet lists some common words as exceptions, such as "bus", "iOS", "paste" and "suite". To mend another, add it there and run `stet accept`. Saved titles follow at the next start.

## What's proved, and what's tested
The proofs take Stet's word for how its store and indexes work. Unless a line says otherwise, they don't rule out a panic. They're all about the server, so what the page shows and sends is only tested.

Proved of the search. What counts as a word, and which words are the same, is only tested, here and below. So is that an emoji changes no search, which is tried with each of Unicode's.
- It lists at most eight threads, each once. A thread's score is how many of the question's words its single best title has.
- More shared words come first, then the title with fewer other words, and then the older thread. A thread that shares a word is only left out for eight better ones.
- However many titles a thread has, it stays below a rival with one title that shares more words than each of them.
- It never lists a duplicate or a deleted thread, and never fails or panics because a result's thread or answer has gone.
- A result quotes its thread's current answer, or if there's none, that of its oldest answered duplicate, and then says which. It quotes nothing else, and only goes without when none of them has an answer. How the quote is shortened is only tested, and so is the same line on the thread's page.
- Highlighting a title marks just the words that it shares with the question. Which title is highlighted is only tested.
- The check for a wording that the search already knows passes just when one of the thread's titles has the same words. The status that the wording then gets is only tested.
- Flags and follows change nobody's search. Nor does a wording, until a moderator attaches it as an extra title.

Proved of every change to the forum, including any kind that's added later, and also checked as each is saved:
- A duplicate leads straight to a main thread, which exists and isn't a duplicate.
- No reply, flag, wording, extra title, follow or news refers to a thread that's gone, and a thread's answer is one of its replies.
- An extra title exists just while its wording is attached, and is on the thread that the wording was sent for. A release doesn't start on saved data that breaks this rule or the two above.
- Only a moderator can add or remove an extra title, attach or reopen a duplicate, or reword a thread. It's only tested that an extra title has the text that the moderator approved, and that Attach, Decline and Take off give a wording the right status.
- Nobody posts, flags or sends a wording from someone else's account, though two accounts can have the same name.
- Only its author changes a question's details or a reply, and only they or a moderator can delete it.
- Only the asker or a moderator chooses a thread's answer. Its author can still edit or delete it afterward.
- Only its sender or a moderator removes a flag or a wording, unless it goes with a deleted thread. A saved wording never changes, apart from the status that a moderator gives it.
- Once a member follows or has unfollowed a thread, nobody else changes that, or how far they've read, unless the thread is deleted. Nobody else turns their mail on or off.
- A new thread has a higher id than any before it, which is what "older" goes by.

Proved of particular actions:
- Deleting a thread removes its replies, flags, wordings, extra titles, follows and news, and reopens its duplicates. The step that does so touches no other thread's. That deleting does nothing besides that step is only tested.
- A moderator is refused a deletion just when the summary of the thread that their screen was sent is out of date. That the summary includes whatever the thread has gained is only tested, and so is what the confirmation quotes.
- Flagging or attaching a duplicate is accepted and saved just when it pairs two different main threads. To attach it, its title also has to be the one that the moderator was shown.
- A question is accepted just when its title has a word that counts. The daily limit can still refuse a member's question or flag.
- Follow is accepted just for a main thread, and the member then follows it. That other fair requests are accepted is only tested.

Proved of news. These are about the saved record of what each member has read. That Updates, the navigation's count and the mail agree with that record is only tested.
- Marking as read, which opening a thread does, clears just the replies that the page says it showed, and only for that member. Clearing "Answer chosen" and "Attached to", a duplicate's included, is only tested.
- Marking as read starts and ends no follow, and changes no post and nobody else's reading. That opening a thread saves nothing else is only tested.
- A new reply stays new when anyone asks, replies, attaches a duplicate or presses Follow, and unfollowing touches only that one follow. That a member's other actions, such as choosing an answer or reopening a duplicate, leave their own new replies new is only tested.

Proved of the mail about news: none is written for a disabled account, with the switch off, or within 24 hours of the last that was recorded as sent or as refused for good. That one goes when it's due, to the right address and with the right text, and that it or its refusal is then recorded, is only tested. If the relay's answer is lost, or the server dies just then, the mail is sent again.

Proved of what's private. This covers the queries that src/privacy.stet names, and the one for authors' email addresses. Today those are all that read the forum's data for a member.
- Someone else's flag makes no difference to what a member is shown, or to how they're refused.
- Nor does someone else's wording, until it's attached. Of the list under Your wordings, it's only proved that it has nobody else's in it.
- What someone else follows or has read makes no difference to what anyone is shown, even an admin, and that includes Review and Hard to find. Updates is only partly covered: it's proved to ignore other people's follows and how far they've read, but not the saved list of who has unread news. People and the authors' addresses aren't covered, and read no follows.
- The query for authors' email addresses sends a member none. That nothing else tells a member an address, and that a moderator sees the right one with each post, is only tested.
- The server's queries and actions can only look inside a saved wording through one function, which lets in just its sender and the moderators. That it's told who is really asking is only tested.

That no action's reply gives away a flag, a wording, a follow or what's been read is only tested, by playing a scene with the secret and without it. What someone could learn from how long the server takes isn't covered.

Checked on every change, but not proved: only a moderator can set someone else's name, a member stays within the daily limit, and an account gains or loses the Moderator badge only to agree with its role. Counting toward that limit is only tested. So is that the badge follows each change of role, and that each post shows its author's badges.

Everything else is only tested, including who may call what, which words match, the review queue, who starts following, which threads Updates lists and counts, and the whole page. The tests count what a post gives the page to draw, and only slow/costly_posts.py times it. The figures under Hard to find, each wording's status, the badges, everyone's news and the search are compared with plain models, over random histories. The tests also include stale screens, floods from one member, moderators acting at once, lost replies and crashes.

## Where things are
- src/state.stet has the saved data, rules.stet and invariants.stet say how it may change, access.stet says who may do what, and allowance.stet how much. privacy.stet has the proofs about wordings, flags and follows. moderators.stet keeps a copy of who has that role, for the badges, and addresses.stet gives them the authors' addresses.
- The search is src/words.stet, endings.stet, matching.stet, ranking.stet and search.stet. It took 10 to 40 ms over 10,000 generated threads, and about 70 ms for the longest question. Titles that are made to be slow, with 80 words that the question has too, add about 35 ms for each 300, and ten times that to the review screen.
- Following is src/follows.stet, and news.stet works out what's new from each follower's bookmark. updates.stet lists that, and news_mail.stet mails it. A reply took 5 to 10 ms with 1,000 followers. With news in 5,000 threads, the navigation's count took 1 ms and Updates 16 ms. A thread with 5,000 duplicates took 9 ms to find their news and 45 ms to clear it.
- The page starts in site/src/app.stet. share/post_format.stet reads a post's code and links, and says when it's folded.

The page uses Stet's look, data_table, code_view, dialog, combobox, tabs, menus, toasts, tooltips and icons. The main search isn't a combobox, since each result has an answer to read and a button of its own. The lists of threads, Updates and the review queue aren't data tables, since they're titles and cards in a fixed order. There are too few commands to need shortcuts.

## Putting it online
Stet's pages are experimental, and `stet doc KNOWN.pages` lists their known bugs.

For a hosting service, run `stet release --verify --target x86_64-linux-gnu` and then `stet deploy docker`, which adds a Dockerfile and out/backup. Ship everything in out/, and give it these settings. `stet doc DEPLOY BACKUPS` has the rest.
- HOST=0.0.0.0 serves other machines, and PORT is 8080 by default. HOSTS lists the names that people call it by, separated by commas, such as notes.example.com or a router's nas.lan or nas.fritz.box. The server refuses any other, apart from an address or a local name such as localhost.
- STET_BEHIND_PROXY=https says that a proxy in front of it handles TLS. With no proxy, as on a local network, set it to `none`. Passwords and cookies then travel unencrypted.
- DATA is the folder that it saves in, which has to be on a disk that lasts. After the first start, set DATA_THERE=1, so that it won't start empty if that disk is missing. Back it up with `out/backup --from FOLDER --to NEW_FOLDER`, and never with cp.
- ADMIN_EMAIL and ADMIN_PASSWORD add an admin. Use an address that's yours, since its mail can reset the password. If no admin can sign in, a new address adds another.
- SMTP is the mail relay's HOST:PORT, and SMTP_LOGIN is user:password@HOST if it needs a login. MAIL_FROM is the sender's address, and SITE_URL is where a mail's links lead.

The first start on a forum from before there was following has people follow their own posts, which took a tenth of a second for 10,000 threads. Going back to such a release takes the `go-back:` line from its log, and drops all follows, news and mail switches. Once an address has been refused, going back to a release from before that was recorded takes that line too, and drops the refusals.
