# Every Way of Asking

A help forum where each duplicate question teaches the search another way that people describe the same problem. It's a web page and its server, written in Stet.

A member types a question and sees the threads that share the most words with it. They can say that one solved it, or go ahead and ask. Moderators attach the solved wordings and any duplicates to the main thread as extra titles, and see which threads people most often fail to find. People follow threads, and are told of what's new in them under Updates and by mail. SPEC.md is the brief, and NOTES.md has the rules.

    ADMIN_EMAIL=you@example.com ADMIN_PASSWORD=… stet run --watch    # serves http://127.0.0.1:8081
    stet prove --thorough
    stet test --thorough --scripts
    stet build && PROGRAM=tmp/main slow/following_at_size.py         # takes a minute or two

Those need Node 22.15 or later, and the tests that measure a phone's screen need Chromium. Anyone can join, with a mailed code that `stet run` prints. The admin makes moderators under People, in the account menu. Admins can demote or disable each other.

## Which words match
A word matches its regular forms in -s, -es, -ed and -ing, so "use" finds "using" and "PC" finds "PCs". Words of one syllable that differ by a silent e stay apart: "filed" goes with "file", and "filled" with "fill". The rules go by spelling alone, so they have limits:
- Irregular forms don't match, such as "froze" and "freeze". A single letter has no forms, so "XS" doesn't match "X".
- A form that could be from two words goes with just one. "Skied" matches "ski" and not "sky", and "axes" matches "axe" and not "ax".
- A word that looks like a form of another is taken for one, so "news" matches "new", and "UPS" matches "up".
- A word of one letter takes a "++" or a "#" that comes directly after it, and ends there. So "C", "C++" and "C#" are three words, and "C++17" is "C++" and "17". All other symbols are ignored, so "Notepad++" matches "Notepad", and "C+", "C #" and "C♯" all match "C". A letter has to be a word by itself, so "VC++" doesn't match "C++".
- A silent e is ignored in a longer word, so "locale" matches "local". It's also ignored where a word's forms wouldn't show it, as after two consonants, so "forte" matches "fort".

src/endings.stet lists some common words as exceptions, such as "bus", "iOS", "paste" and "suite". To mend another, add it there and run `stet accept`. Saved titles follow at the next start.

## What's proved, and what's tested
The proofs take Stet's word for how its store and indexes work. Unless a line says otherwise, they don't rule out a panic.

Proved of the search, from the saved rows to the query's result:
- It lists at most eight threads, each once, with the score of its single best title. That score is how many of the question's words the title has. More shared words come first, then the title with fewer other words, and then the older thread. A thread that shares a word is only left out for eight better ones.
- However many titles a thread has, it stays below a rival with one title that shares more words than each of them.
- It never lists a duplicate or a deleted thread, and never fails or panics because a result's thread or answer has gone.
- Highlighting a title marks just the words that the search counts as shared, and the test for a known wording passes just when a title has the same words. How text is cut into words and their endings, which title is highlighted, and the status that a wording then gets are only tested.
- Saving, changing or removing a wording, a flag or a follow makes no difference to what anyone's search returns.

Proved of every mutation, including any that's added later, and also checked on every change:
- A duplicate leads straight to a main thread, which exists and isn't a duplicate. No reply, flag, wording, extra title, follow or news refers to a thread that's gone, and a thread's answer is one of its replies. An extra title exists just while its wording's status is attached, and is on the thread that the wording was sent for. A release doesn't start on saved rows that break these.
- Only a moderator can add or remove an extra title, attach or reopen a duplicate, or reword a thread. That Attach, Decline and Take off each give a wording the right status is only tested.
- Nobody posts, flags or sends a wording from someone else's account, though two accounts can have the same name. Only its author changes a question's details or a reply, and only they or a moderator can delete it.
- Only the asker or a moderator chooses a thread's answer.
- Only its sender or a moderator removes a flag or a wording, unless it goes with a deleted thread. A saved wording never changes, apart from the status that a moderator gives it.
- Nobody else changes or removes a member's follow, or how far they've read, unless the thread is deleted. Nobody else turns their mail on or off.
- A new thread has a higher id than any before it, which is what "older" goes by.

Proved of particular mutations:
- Deleting a thread removes every reply, flag, wording, extra title, follow, piece of news and duplicate's link that refers to it, and no others. A moderator is refused just when the outline that their screen was sent is out of date. That an outline shows whatever a thread has gained is only tested, and so is what the confirmation quotes.
- A flag or an attachment is accepted and saved just when it pairs two different main threads, and for an attachment, the duplicate's title is the one that was shown. A question is accepted just when its title has a word that counts. A member's daily limit is applied afterward, and can still refuse a flag or a question. That other fair requests are accepted is only tested.
- Marking as read clears just those of the caller's replies that it's sent, by their ids or as all up to the newest that a row counted. Asking, replying, attaching and pressing Follow leave every new reply new, and unfollowing touches only that one follow. That the page sends just what it showed is only tested, and so are "Answer chosen" and "Attached to", a duplicate's included.
- Marking as read, which opening a thread does, starts and ends no follow. It changes nobody else's follow or how far they've read, and no post. That the page saves nothing else as it opens is only tested, and so is that other people's counts then stay as they were.
- Follow is accepted just for a main thread, and the member then follows it.

Proved of the mail about news: none is drafted for a disabled account, with the switch off, or within 24 hours of the last that was saved as sent. That one goes when it's due, what it says and the saving are only tested. If the relay takes a mail and its confirmation is lost, or the server dies just then, the mail is sent again.

Proved of what's private:
- Someone else's flag makes no difference to what a member's queries return, or to how they refuse. Nor does a wording, except that the list of a member's own is only proved to have nobody else's in it. This covers the queries that src/privacy.stet names, which today are all that read the tables for a member.
- What someone else follows or has read makes no difference to those queries either, whatever the caller's role, or to the review queue and Hard to find. Updates is proved in two parts: it's made from just the member's own threads with news, and nobody else's follow changes what it says of them. The list under People isn't covered, and reads no follows.
- Queries and mutations can only look inside a saved wording through one function, which lets in just its sender and the moderators. That it's told who is really asking is only tested.

That no mutation gives away a flag, a wording, a follow or what's been read is only tested, by playing a scene with the secret and without it. How long a reply takes isn't covered.

Checked on every change, but not proved: only a moderator can set someone else's name, a member stays within the daily limit, and an account gains or loses the Moderator badge only to agree with its role. Counting toward that limit is only tested. So is that the badge follows each change of role, and that each post shows its author's badges.

Everything else is only tested, including who may call what, which words match, the review queue, who starts following, which threads Updates lists and counts, and the whole page. The figures under Hard to find, each wording's status, the badges, everyone's news and the search are compared with plain models, over random histories. The tests also include stale screens, floods from one member, moderators acting at once, lost replies and crashes.

## Where things are
- src/state.stet has the saved data, rules.stet and invariants.stet say how it may change, access.stet says who may do what, and allowance.stet how much. privacy.stet has the proofs about wordings, flags and follows. moderators.stet keeps a copy of who has that role, for the badges.
- The search is src/words.stet, endings.stet, matching.stet, ranking.stet and search.stet. It took 10 to 40 ms over 10,000 generated threads, and about 70 ms for the longest question. Titles that are made to be slow, with 80 words that the question has too, add about 35 ms for each 300, and ten times that to the review screen.
- Following is src/follows.stet, and news.stet works out what's new from each follower's bookmark. updates.stet lists that, and news_mail.stet mails it. A reply took 5 to 10 ms with 1,000 followers. With news in 5,000 threads, the navigation's count took 1 ms and Updates 16 ms. A thread with 5,000 duplicates took 9 ms to find their news and 45 ms to clear it.
- The page starts in site/src/app.stet.

The page uses Stet's look, data_table, code_view, dialog, combobox, tabs, menus, toasts, tooltips and icons. The main search isn't a combobox, since each result has an answer to read and a button of its own. The lists of threads, Updates and the review queue aren't data tables, since they're titles and cards in a fixed order. There are too few commands to need shortcuts.

## Putting it online
Stet's pages are experimental, and `stet doc KNOWN.pages` lists their known bugs.

For a hosting service, run `stet release --verify --target x86_64-linux-gnu` and then `stet deploy docker`, which adds a Dockerfile and out/backup. Ship everything in out/, and give it these settings. `stet doc DEPLOY BACKUPS` has the rest.
- HOST=0.0.0.0 serves other machines, and PORT is 8080 by default. HOSTS lists the names that people call it by, separated by commas, such as notes.example.com or a router's nas.lan or nas.fritz.box. The server refuses any other, apart from an address or a local name such as localhost.
- STET_BEHIND_PROXY=https says that a proxy in front of it handles TLS. With no proxy, as on a local network, set it to `none`. Passwords and cookies then travel unencrypted.
- DATA is the folder that it saves in, which has to be on a disk that lasts. After the first start, set DATA_THERE=1, so that it won't start empty if that disk is missing. Back it up with `out/backup --from FOLDER --to NEW_FOLDER`, and never with cp.
- ADMIN_EMAIL and ADMIN_PASSWORD add an admin. Use an address that's yours, since its mail can reset the password. If no admin can sign in, a new address adds another.
- SMTP is the mail relay's HOST:PORT, and SMTP_LOGIN is user:password@HOST if it needs a login. MAIL_FROM is the sender's address, and SITE_URL is where a mail's links lead.

The first start on a forum from before there was following has people follow their own posts, which took a tenth of a second for 10,000 threads. Going back to such a release takes the `go-back:` line from its log, and drops all follows, news and mail switches.
