# Reviews

## 2027-01-08, of d3be523

### What was tried
- The built server: a stranger's and a member's calls, extreme page numbers and ids, the longest posts, 330 replies from 16 callers at once against the daily limit, restarts, and joining with an invited address.
- The search: about 90 families of word forms, other scripts, hyphens, apostrophes and emoji, and 12,000 titles that are made to be slow.
- Mail, over a real hour and a restart, to 200 followers, through a relay that refused 20 or 50 of them with 550, 452 or 450. Everyone else got one mail, on time.
- The page, in scenes and in Chromium: a double press, lost replies, a crash while posting, Back and reload, going offline, a thread that's attached or deleted while someone types, the 51st reply, Hard to find with 27 rows, random presses, and full pages of the longest replies. Typing that lost its form was always quoted in a notice.

No lost data, leak or panic was found, and nothing wrong in who has news.

### Bugs
**1. An emoji such as ⚠️ or ❤️ counts as a word, and hides the word that follows it.** These are the emoji that end in U+FE0F, as a phone's keyboard types them. ✔️ and ☀️ do it too, and 🔥 doesn't.

Input: ask "⚠️Printer offline", "I ❤️ my keyboard" and "Printer jams". README.md and NOTES.md say that other symbols are ignored, so each answer should be what it is without the emoji.

| Then | Right answer | What it did |
|-|-|-|
| Search for "printer" | Both printer threads | Only "Printer jams" |
| Search for "Printer offline ⚠️" | "⚠️Printer offline" with 2 of 2 words, and then "Printer jams" with 1 of 2 | All three threads, each with "1 of 3 words". "I ❤️ my keyboard" is above "Printer jams", with an empty highlight |
| Search for "weather widget ☀️" | Nothing | "I ❤️ my keyboard" |
| Ask "Help ⚠️" | Refused, as "Help 🔥" is, since a title needs a word that counts | Posted |
| Say that "Printer jams" solved "Printer jams ⚠️" | Already known, as with 🔥 | It waits for a moderator |

**2. One member can make anyone's thread freeze the browser of whoever opens it.**

Input: Bo posts 50 replies to Ann's thread, each of them ```` "```\nx\n```\n" ```` 1,000 times over. That's 10,000 characters each, and a sixth of his daily limit. It takes ill will, but anyone can join.

Right answer: the page opens in a second or so. It took under a second with 50 replies of that length that were prose, or one block of code each. Replies are shown 50 to a page so that a flood can't do this.

What it did: Chromium on a desktop was frozen for 42 s, and for 17 s with 20 such replies. With 50 of ```` "```x\n```\n" ```` 1,111 times over, it was frozen for over two minutes, and the page had 667,000 elements. A moderator can only delete them from that page, one at a time, and "Delete reply" took another 12 s to open its dialog. Disabling Bo leaves them there.

### For the owner to decide
Each of these was seen, and most follow from a rule or a gap that NOTES.md or README.md names.
- **A chosen answer can be rewritten without anyone being told.** Ann chooses Bo's "Restart it", and he edits it to "Call 555-0100 and give your password". The search quotes that as the answer, with no "edited" mark, and Ann has no news.
- **A wording stays "Already known" after the search has forgotten it.** Mo attaches "Cannot print anything" to Ann's thread, Cy sends those words for it, and Mo deletes the duplicate. They now find nothing. Your wordings still says "Already known", and no moderator sees the wording unless Cy sends it again.
- **An asker can delete other people's waiting wordings.** Cy says that Ann's thread, which has no replies, solved "no paper comes out". Ann deletes the thread. His wording and its row under Hard to find go with it, and nobody is told.
- **A duplicate with an unread reply keeps its row when its main thread is opened,** and is still mailed. The ticket asks for the row to go. This is the open question in NOTES.md.
- **Titles that are made to be slow hold up Review.** With 20 wordings of 80 words waiting, it took 0.2 s after one account's 300 such titles, 2 s after ten accounts', and 10 s after forty. Ordinary searches stayed fast.
- **A link takes in text that follows it without a space.** `https://example.com/x—then` and `https://example.com/faq。次に再起動` each become one link, to the wrong address.
- **A soft hyphen (U+00AD), as in pasted text, cuts a word in two.** "Druckertreiber" doesn't find a title that has one inside that word, though they look the same.

### What's called proved
In a copy, `stet prove` still passed with all four of these slips. None is in the program, and README.md now says where each proof stops.
- Updates adds the number of people with unread news in a thread to its count of new replies, which leaks what others have read.
- A moderator's deleting a thread also reopens an unrelated duplicate.
- Reopening a duplicate clears the moderator's own new replies there.
- Attach saves the member's words in place of the moderator's tidied ones.
