# Every Way of Asking

This is a help forum where each duplicate question teaches the search another way that people describe the same problem. It's a web page and its server, written in Stet.

A member types a question and sees the threads that share the most words with it. They can say that one solved it, which sends their *wording* to the moderators, or go ahead and ask. Moderators attach those wordings and any duplicates to the main thread as *extra titles*, and see which threads people most often fail to find. People follow threads, and are told of what's new in them under Updates and by mail. SPEC.md is the brief, and NOTES.md has the rules that aren't here.

## Try it
You need Stet, and Node 22.15 or later. Start the forum from this folder:

    ADMIN_EMAIL=admin@example.com ADMIN_PASSWORD=only-for-trying-it stet run --watch

Open http://127.0.0.1:8081, and sign in with that address and password. An admin is a moderator too, so you can teach the search by yourself:

1. Type "Printer is offline", and press **Post question**.
2. Go to **Ask**, and type "Nothing comes out". The search misses your thread, and says "Nobody has put it that way yet".
3. Open your thread from **Threads**. Type "Nothing comes out" under **How you would put it**, and press **This solved it**.
4. Go to **Review**, where that wording is waiting, and press **Attach**.
5. Go to **Ask**, and type "Nothing comes out" again. The search now finds "Printer is offline", and says that it's also asked in those words.

Anyone can join, with a mailed code that `stet run` prints. The admin makes moderators under People, in the account menu. Admins can demote or disable each other.

## Checking a change
The first two commands have to pass. The other two time the built program, and take a few minutes each. The last one needs Chromium, as do the tests that measure or scroll a screen.

    stet prove --thorough
    stet test --thorough --scripts
    stet build && PROGRAM=tmp/main slow/following_at_size.py
    stet build && PROGRAM=tmp/main slow/costly_posts.py

## Which words match
A word matches its regular forms in -s, -es, -ed and -ing, so "use" finds "using" and "PC" finds "PCs". Words of one syllable that differ by a silent e stay apart: "filed" goes with "file", and "filled" with "fill". The rules go by spelling alone, so they have limits:
- Irregular forms don't match, such as "froze" and "freeze". A single letter has no forms, so "XS" doesn't match "X".
- A form that could be from two words goes with just one. "Skied" matches "ski" and not "sky", and "axes" matches "axe" and not "ax".
- A word that looks like a form of another is taken for one, so "news" matches "new", and "UPS" matches "up".
- A word of one letter takes a "++" or a "#" that comes directly after it, and ends there. So "C", "C++" and "C#" are three words, and "C++17" is "C++" and "17". All other symbols are ignored, emoji included, so "Notepad++" matches "Notepad", and "C+", "C #" and "C♯" all match "C". A letter has to be a word by itself, so "VC++" doesn't match "C++".
- A hyphen after one or two letters joins them to the next word, so that "Wi-Fi" matches "wifi". That's why "SD card" doesn't find "SD-card".
- A dot cuts a number in two, and the order of words doesn't count, so "1.2" matches "2.1".
- A silent e is ignored in a longer word, so "locale" matches "local". It's also ignored where a word's forms wouldn't show it, as after two consonants, so "forte" matches "fort".

src/endings.stet lists some common words as exceptions, such as "bus", "iOS", "paste" and "suite". To mend another, add it there and run `stet accept`. Saved titles follow at the next start.

## Long posts
A question or a reply starts folded, behind "Show all", if it has over 2,000 characters or over 200 points of formatting. A code block is 10 points. A link, a line of code and an invisible character in code are one each. Unfolded, it looks like any other post, except that past 2,000 points its code blocks are left as they were typed.

Some work waits until a post is near the screen: coloring its code, laying out a lot of lines or of text outside ASCII, and drawing its code blocks if it has over 100 points. In Chromium on a desktop, a page of the slowest posts that were tried took about a second, and up to 1.8 s while the machine was busy. Other browsers weren't timed.

## Other limits
- A chosen answer can be rewritten by its author, and that makes no news.
- A wording stays "Already known" after the title that it matched has gone.
- When an asker deletes their thread, other people's waiting wordings for it go too.
- The ninth thread with one title can't be chosen as the main one, since the search lists only eight.
- A link takes in text that follows it with no space, as in `https://example.com/x—then`.
- A quoted answer is cut at a space, so one that goes on with a long link can be as short as "See…".

## What's proved, and what's tested
In short, there are proofs of how the search ranks threads, of who can change what, that nothing points to a deleted thread, and of much of what's new and what's private. Each part below says what's proved, and then where that stops.

The proofs are all about the server, so what the page shows and sends is only tested. They take Stet's word for how its store and indexes work, and they don't rule out a panic unless a line says so.

### The search
- It lists at most eight threads, each once. A thread's score is how many of the question's words its single best title has.
- More shared words come first, then the title with fewer other words, and then the older thread. A thread that shares a word is only left out for eight better ones.
- However many titles a thread has, it stays below a rival with one title that shares more words than each of them.
- It never lists a duplicate or a deleted thread, and never fails or panics because a result's thread or answer has gone.
- A result quotes its thread's current answer, or else that of its oldest answered duplicate, and says which. It only goes without a quote when none of them has an answer.
- Highlighting a title marks just the words that it shares with the question.
- The check for a wording that's already known passes just when one of the thread's titles has the same words.
- Flags and follows change nobody's search. Nor does a wording, until a moderator attaches it.

**Only tested:** The proofs don't say what counts as a word, where it lies in a title, or which words are the same, so they don't show that an emoji changes no search. Nor do they cover which title is highlighted, how a quote is shortened, "Answered under" on a thread's page, or the status that a known wording gets.

### Every change to the forum
These hold of any kind of change that's added later too, and are also checked as each one is saved.
- A duplicate leads straight to a main thread, which exists and isn't a duplicate.
- No reply, flag, wording, extra title, follow or news refers to a thread that's gone, and a thread's answer is one of its replies.
- An extra title exists just while its wording is attached, and is on the thread that the wording was sent for. A release doesn't start on saved data that breaks this rule or the two above.
- Only a moderator can add or remove an extra title, attach or reopen a duplicate, or reword a thread.
- Nobody posts, flags or sends a wording from someone else's account, though two accounts can have the same name.
- Only its author changes a question's details or a reply, even a chosen answer. Only they or a moderator can delete it.
- Only the asker or a moderator chooses a thread's answer.
- Only its sender or a moderator removes a flag or a wording, unless it goes with a deleted thread. A saved wording never changes, apart from the status that a moderator gives it.
- Once a member follows or has unfollowed a thread, nobody else changes that, or how far they've read, unless the thread is deleted. Nobody else turns their mail on or off.
- A new thread has a higher id than any before it, which is what "older" goes by.

**Checked on every change, but not proved:** Only a moderator can set someone else's name, a member stays within the daily limit, and an account gains or loses the Moderator badge only to agree with its role.

**Only tested:** An extra title has the text that the moderator approved, and Attach, Decline and Take off give a wording the right status. What a member adds is counted toward the daily limit. The badge follows each change of role, and each post shows its author's badges.

### Particular actions
- Deleting a thread removes its replies, flags, wordings, extra titles, follows and news, and reopens its duplicates. The step that does so touches no other thread's.
- A moderator is refused a thread's deletion just when the summary of it that their screen was sent is out of date.
- Flagging or attaching a duplicate is accepted and saved just when it pairs two different main threads. To attach it, its title also has to be the one that the moderator was shown.
- A question is accepted just when its title has a word that counts. The daily limit can still refuse a member's question or flag.
- Follow is accepted just for a main thread, and the member then follows it.

**Only tested:** Deleting does nothing besides that step, the summary includes whatever the thread has gained, and the confirmation quotes the right titles. Other fair requests are accepted.

### News and its mail
The first three are about the saved record of what each member has read.
- Marking as read, which opening a thread does, clears just the replies that the page says it showed, and only for that member.
- Marking as read starts and ends no follow, and changes no post and nobody else's reading.
- A new reply stays new when anyone asks, replies, attaches a duplicate or presses Follow. Unfollowing touches only that one follow.
- No mail about news is written for a disabled account, with the switch off, or within 24 hours of the last that was recorded as sent or as refused for good.

**Only tested:** Updates, the navigation's count and the mail agree with that record. Opening a thread clears "Answer chosen" and "Attached to", a duplicate's included, and saves nothing else. A member's other actions, such as choosing an answer or reopening a duplicate, leave their own new replies new. A mail goes when it's due, to the right address and with the right text, and it or its refusal is then recorded. If the relay's answer is lost, or the server dies just then, the mail is sent again.

### What's private
This covers the queries that src/privacy.stet names, and the one for authors' email addresses. Today those are all that read the forum's data for a member.
- Someone else's flag makes no difference to what a member is shown, or to how they're refused.
- Nor does someone else's wording, until it's attached. Of the list under Your wordings, it's only proved that it has nobody else's in it.
- What someone else follows or has read makes no difference to what anyone is shown, even an admin on Review or Hard to find. Updates is proved to ignore other people's follows and how far they've read, but not the saved list of who has unread news. People and the authors' addresses aren't covered, and read no follows.
- The query for authors' email addresses sends a member none.
- The server's queries and actions can only look inside a saved wording through one function, which lets in just its sender and the moderators.

**Only tested:** That function is told who is really asking. Nothing else tells a member an address, and a moderator sees the right one with each post. No action's reply gives away a flag, a wording, a follow or what's been read, which is tested by playing a scene with the secret and without it. Nothing covers what someone could learn from how long the server takes.

### Everything else
The rest is only tested, including who may call what, the review queue, who starts following, which threads Updates lists and counts, and the whole page. The search, everyone's news, each wording's status, the badges and the figures under Hard to find are compared with plain models, over random histories. The tests also try every Unicode emoji, stale screens, floods from one member, moderators acting at once, lost replies and crashes. They count what a post gives the page to draw, and only slow/costly_posts.py times it.

## Where things are
The server is in src/, the page is in site/, and both can use share/.
- **The data** is in src/state.stet. rules.stet and invariants.stet say how it may change, access.stet says who may do what, and allowance.stet how much. moderators.stet keeps a copy of who has that role, for the badges, and addresses.stet gives them the authors' addresses.
- **The search** takes the emoji out of a text in src/legible.stet, and finds its words in words.stet and endings.stet. matching.stet, ranking.stet and search.stet then find the threads and put them in order.
- **Following** is in src/follows.stet. news.stet works out what's new from each follower's bookmark, clearing.stet moves that bookmark, and unread.stet keeps the list of who has news. updates.stet lists the news, and news_mail.stet mails it.
- **The page** starts in site/src/app.stet. Its screens share title_views.stet, thread_views.stet and page_links.stet.
- **A post** is parsed in share/post_format.stet. share/post_drawing.stet says what's folded or delayed, and site/src/post_text.stet draws it.
- **The proofs** are beside the code that they're about, and those of what's private are in src/privacy.stet.
- **The tests** are the .tests files. The helpers that they share are in src/helpers.tests, and old_forums.tests starts a scene on a forum that was saved long ago.

The page uses Stet's look, data_table, code_view, dialog, combobox, tabs, menus, toasts, tooltips and icons. The main search isn't a combobox, since each result has an answer to read and a button of its own. The lists of threads, Updates and the review queue aren't data tables, since they're titles and cards in a fixed order. There are too few commands to need shortcuts.

## How fast it is
The search took 10 to 40 ms over 10,000 generated threads, and about 70 ms for the longest question. Titles that are made to be slow, with 80 words that the question has too, add about 35 ms for each 300, and ten times that to the review screen.

A reply took 5 to 10 ms with 1,000 followers. With news in 5,000 threads, the navigation's count took 1 ms and Updates 16 ms. A thread with 5,000 duplicates took 9 ms to find their news and 45 ms to clear it.

## Putting it online
Stet's pages are experimental.

For a hosting service, run `stet release --verify --target x86_64-linux-gnu` and then `stet deploy docker`, which adds a Dockerfile and out/backup. Ship everything in out/, and give it these settings. `stet doc DEPLOY BACKUPS` has the rest.
- HOST=0.0.0.0 serves other machines, and PORT is 8080 by default. HOSTS lists the names that people call it by, separated by commas, such as notes.example.com or a router's nas.lan or nas.fritz.box. The server refuses any other, apart from an address or a local name such as localhost.
- STET_BEHIND_PROXY=https says that a proxy in front of it handles TLS. With no proxy, as on a local network, set it to `none`. Passwords and cookies then travel unencrypted.
- DATA is the folder that it saves in, which has to be on a disk that lasts. After the first start, set DATA_THERE=1, so that it won't start empty if that disk is missing. Back it up with `out/backup --from FOLDER --to NEW_FOLDER`, and never with cp.
- ADMIN_EMAIL and ADMIN_PASSWORD add an admin. Use an address that's yours, since its mail can reset the password. If no admin can sign in, a new address adds another.
- SMTP is the mail relay's HOST:PORT, and SMTP_LOGIN is user:password@HOST if it needs a login. MAIL_FROM is the sender's address, and SITE_URL is where a mail's links lead.

The first start on a forum from before there was following has people follow their own posts, which took a tenth of a second for 10,000 threads. Going back to such a release takes the `go-back:` line from its log, and drops all follows, news and mail switches. Once an address has been refused, going back to a release from before that was recorded takes that line too, and drops the refusals.
