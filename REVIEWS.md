# Reviews

## 2027-01-08, of d3be523

### What was tried
- The built server: a stranger's and a member's calls, extreme page numbers and ids, the longest posts, 330 replies from 16 callers at once against the daily limit, restarts, and joining with an invited address.
- The search: about 90 families of word forms, other scripts, hyphens, apostrophes and emoji, and 12,000 titles that are made to be slow.
- Mail, over a real hour and a restart, to 200 followers, through a relay that refused 20 or 50 of them with 550, 452 or 450. Everyone else got one mail, on time.
- The page, in scenes and in Chromium: a double press, lost replies, a crash while posting, Back and reload, going offline, a thread that's attached or deleted while someone types, the 51st reply, Hard to find with 27 rows, random presses, and full pages of the longest replies. Typing that lost its form was always quoted in a notice.

No lost data, leak or panic was found, and nothing wrong in who has news.

### Bugs
**1. An emoji such as ⚠️ or ❤️ counts as a word, and hides the word that follows it.** These are the emoji that end in U+FE0F, as a phone's keyboard types them. ✔️ and ☀️ do it too, and 🔥 doesn't.

Input: ask "⚠️Printer offline", "I ❤️ my keyboard" and "Printer jams". README.md and NOTES.md say that other symbols are ignored, so each answer should be what it is without the emoji.

| Then | Right answer | What it did |
|-|-|-|
| Search for "printer" | Both printer threads | Only "Printer jams" |
| Search for "Printer offline ⚠️" | "⚠️Printer offline" with 2 of 2 words, and then "Printer jams" with 1 of 2 | All three threads, each with "1 of 3 words". "I ❤️ my keyboard" is above "Printer jams", with an empty highlight |
| Search for "weather widget ☀️" | Nothing | "I ❤️ my keyboard" |
| Ask "Help ⚠️" | Refused, as "Help 🔥" is, since a title needs a word that counts | Posted |
| Say that "Printer jams" solved "Printer jams ⚠️" | Already known, as with 🔥 | It waits for a moderator |

**2. One member can make anyone's thread freeze the browser of whoever opens it.**

Input: Bo posts 50 replies to Ann's thread, each of them ```` "```\nx\n```\n" ```` 1,000 times over. That's 10,000 characters each, and a sixth of his daily limit. It takes ill will, but anyone can join.

Right answer: the page opens in a second or so. It took under a second with 50 replies of that length that were prose, or one block of code each. Replies are shown 50 to a page so that a flood can't do this.

What it did: Chromium on a desktop was frozen for 42 s, and for 17 s with 20 such replies. With 50 of ```` "```x\n```\n" ```` 1,111 times over, it was frozen for over two minutes, and the page had 667,000 elements. A moderator can only delete them from that page, one at a time, and "Delete reply" took another 12 s to open its dialog. Disabling Bo leaves them there.

### For the owner to decide
Each of these was seen, and most follow from a rule or a gap that NOTES.md or README.md names.
- **A chosen answer can be rewritten without anyone being told.** Ann chooses Bo's "Restart it", and he edits it to "Call 555-0100 and give your password". The search quotes that as the answer, with no "edited" mark, and Ann has no news.
- **A wording stays "Already known" after the search has forgotten it.** Mo attaches "Cannot print anything" to Ann's thread, Cy sends those words for it, and Mo deletes the duplicate. They now find nothing. Your wordings still says "Already known", and no moderator sees the wording unless Cy sends it again.
- **An asker can delete other people's waiting wordings.** Cy says that Ann's thread, which has no replies, solved "no paper comes out". Ann deletes the thread. His wording and its row under Hard to find go with it, and nobody is told.
- **A duplicate with an unread reply keeps its row when its main thread is opened,** and is still mailed. The ticket asks for the row to go. This is the open question in NOTES.md.
- **Titles that are made to be slow hold up Review.** With 20 wordings of 80 words waiting, it took 0.2 s after one account's 300 such titles, 2 s after ten accounts', and 10 s after forty. Ordinary searches stayed fast.
- **A link takes in text that follows it without a space.** `https://example.com/x—then` and `https://example.com/faq。次に再起動` each become one link, to the wrong address.
- **A soft hyphen (U+00AD), as in pasted text, cuts a word in two.** "Druckertreiber" doesn't find a title that has one inside that word, though they look the same.

### What's called proved
In a copy, `stet prove` still passed with all four of these slips. None is in the program, and README.md now says where each proof stops.
- Updates adds the number of people with unread news in a thread to its count of new replies, which leaks what others have read.
- A moderator's deleting a thread also reopens an unrelated duplicate.
- Reopening a duplicate clears the moderator's own new replies there.
- Attach saves the member's words in place of the moderator's tidied ones.

## 2027-01-08, second review, of 6922465
The code is the same as above, so those two bugs are still open. This review looked elsewhere, and didn't check what's called proved.

### What was tried
All of it was on the built server, and the page was in Chromium.
- Accounts: a moderator inviting, deleting or disabling an equal or an admin, a disabled member joining again, a demotion or a disabling with tabs open, the next person on the same browser, and a changed ADMIN_EMAIL.
- Saved data: an upgrade from before following, going back and upgrading again, five kills during 3,948 questions, a file cut in half, and two servers on one folder.
- Size: 15,000 threads, 9,112 wordings and 3,956 flags, where the slowest query that was timed was Review's, at 0.4 s. Also 200 slow calls at once from one member, which held up someone else's reply by 0.4 s at most.
- The page: double clicks in the queues, typing on a slow network, one reply edited in two tabs, unsaved edits after Back or a reload, a thread that changes under its confirmation, odd addresses, sorting and paging the tables, and long titles on a phone.
- Text: 1,900 random code blocks under 38 language names, odd links, 5,115 pairs of a word and a likely form of it, and 9,540 symbols.

No lost data, leak or panic was found. Backups weren't tried, since `stet deploy docker` needs a tool that this copy of Stet lacks.

### Bugs
Both take ill will. Each is related to a bug above, but would outlast a fix for just that one's input.

**1. Plain text can freeze a thread too, with no code blocks.**

Input: a member posts 50 replies to Ann's thread, each of them "x" and then 9,999 combining acute accents (U+0301).

Right answer: the page opens in a second or so, as it did in 0.3 s with 50 replies of ordinary words of that length. The replies are within every limit, and anyone can join.

What it did: Chromium on a desktop was frozen for over 20 s, though the page had only 840 elements. With 50 of "aא" 5,000 times over it took 6 to 10 s, and with 50 of "http://a " 1,111 times over, 3 to 7 s.

**2. A title can be invisible, and then its thread can't be clicked.**

Input: Bo asks a question whose whole title is U+17B4. U+180B, U+FE0E and U+E0100 do it too.

Right answer: it's refused, as a title of just U+200B or U+034F is. It's blank to a reader, and NOTES.md says that a title needs a word.

What it did: it was posted. Its row under Threads has no title, and its only link is 0 pixels wide, so a moderator has to use the keyboard or guess the address to delete it. Twenty of them filled the first page of Threads with rows that couldn't be clicked.

### For the owner to decide
Each of these was seen, and most follow from a rule that NOTES.md gives.
- **Attaching an answered question to an unanswered one takes its answer out of the search.** Bo's "Internet cuts out" has a chosen answer, and Cy flags it as a duplicate of "Wifi drops", which has no replies. The card under Review doesn't say which is answered. After Attach, Bo's title finds only "Wifi drops", with "No replies", and nothing on that page says that its duplicate has an answer.
- **A moderator can't tell whose account to disable.** A spammer joins as "Ann". A post shows only that name, and People lists two Anns, with nothing to tie either to a post.
- **A member who keeps editing a post can't have it deleted.** A script changed a question's details twice a second, and all five tries at "Delete thread" were refused as out of date. Edits don't count toward the daily limit. The way out is to disable the account first, if it can be told apart.
- **The ninth thread with the same title can't be chosen as the main one.** Of nine called "Printer offline", only the newest has an answer. "Attach as a duplicate" on the first offers just the next seven, so a moderator would have to reword a title first.
- **A hyphen after a short word hides both words.** "SD card" doesn't find "SD-card missing", "IP address" doesn't find "IP-address changed", and "screen" doesn't find "On-screen keyboard". It's the rule that makes "Wi-Fi" match "wifi".
- **The search can quote next to nothing of an answer.** "See" and then a link of 270 characters is quoted as "See…". "1. " and then a paragraph of Japanese is quoted as "1.…".
