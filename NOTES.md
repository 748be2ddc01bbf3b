# Notes

## Open questions
None.

## Rules that must always hold
Who may see and do what:
- Reading needs a sign-in. A visitor can only join, sign in or reset their password.
- A member can search, read every thread, follow one, ask, reply, say that a thread solved their wording, and flag a duplicate.
- A moderator can also attach and decline wordings, attach and reopen duplicates, reword titles, delete any post, see which threads are hard to find, and invite and disable members.
- An admin can also give out roles.
- A member never learns from the forum which email address another account has.

The search:
- The threads that share the most words with a question come first.
- A thread appears once, and is scored by its single best title, so piling up similar titles never lifts it.
- The search, its highlighting and "the search already knows this wording" agree on which words are the same.
- An emoji at either end of a title or a question never changes what a search finds.
- A member's wording affects searches only while a moderator has it attached. Until then, only that member and the moderators can see it.
- An extra title exists just while its wording's status is attached, and is on the thread that the wording was sent for.
- A search result quotes only the current answer of its thread, or of one of that thread's current duplicates.
- A flag changes nobody's search. Only its sender and the moderators can see it.
- Only a moderator can change which titles lead to an existing thread.
- A duplicate always leads straight to a main thread, which exists and isn't itself a duplicate.

Posts:
- Nobody posts, flags or sends a wording in someone else's name. This goes by account, since names may repeat.
- Nothing that a member can type or do gives their post a badge that isn't theirs.
- Only its author can change the text of a question or a reply. Only they or a moderator can delete it.
- Only the asker or a moderator chooses a thread's answer, which is one of its replies.
- Only its sender or a moderator can remove a flag or a wording, unless it goes with a deleted thread.
- A wording stays as it was sent, apart from the status that a moderator gives it.
- A new thread has a higher id than any before it.
- Nothing is left pointing at a deleted thread.

Following:
- A reply that's new to someone stays new until they've been shown it, mark it read or unfollow, or it's deleted.
- Nobody else, even an admin, is shown whether someone follows a thread or what they've read.
- Opening a thread changes nobody else's news, and never starts or ends a follow.

## Other rules
README.md gives the rules for word forms and symbols, the order of results, which answer a result quotes, and long posts.

Words and titles:
- The search reads only titles, and a posted question is searchable at once by its own. Of what's typed into the search, it reads 640 bytes, from the first word.
- It ignores case, accents and filler words such as "how", "my" and "not", and a repeated word counts once. Endings and filler words are English. Other languages match on whole words, which won't help one that's written without spaces.
- A contraction or a possessive counts as the word that it's made from, so "I'd" doesn't match "ID", and "C#'s" is just "C#".
- A hyphen after a number counts as a space, as in "64-bit".
- A keycap digit and "ℹ" are ignored like any other emoji. A soft hyphen or an invisible mark, such as a variation selector, is passed over, and other invisible characters count as spaces.
- A mark that shows is part of its letter's word, so "काम" doesn't match "कम". Marks alone aren't a word.
- A new title needs at least one word that the search counts. If a saved title or wording shows nothing, every screen has "(no title)" in its place.

Accounts:
- A member can add 300 questions, replies, wordings and flags in all in a day, which starts with the first of them. Deleting one gives nothing back. Following and reading don't count, and work at the limit. Moderators have no limit.
- A disabled account keeps its badges, and its posts, wordings and flags, which moderators remove one at a time.
- A question or a reply by a moderator or an admin has a "Moderator" badge wherever its author's name is shown, the lists of threads included. A reply from the account that asked the question has an "Asker" badge, and can have both. Badges go by the account's role today, even on old posts, and members learn nothing else about an account.
- A badge looks unlike any text in a name. A name that doesn't fit on one line is cut short.
- On a thread's page, moderators and admins see the author's email address with the question and each reply. On a page that's already open, it can take two seconds to come or go.

A thread's page:
- It's usable within two seconds, whatever its posts hold. Far from the screen, a post's code may have no colors or be left as it was typed, so it can be printed that way.
- It shows 50 replies to a page, with its answer first. Posting a reply goes to the last page.
- A folded post shows just its start. Unfolded, it shows all of its text, apart from its ``` marks. A single word after an opening ``` names the code's language.

Deleting:
- An asker can delete their thread only while it has no replies or extra titles, and isn't a duplicate.
- Deleting a post is refused if it has been edited since it was shown. For a thread, so is a change to its title, to which replies and extra titles it has, or to the words of its first nine extra titles. To stop someone who keeps editing, a moderator disables the account first.
- The confirmation for deleting a duplicate names the main thread, and quotes the titles that it will lose: the duplicate's own, and then its attached wordings in the order that they were sent. It quotes ten at most, and says how many more there are.

Wordings:
- After "This solved it", the page offers to send the last few wordings that the member tried as well. It forgets them at a reload.
- A wording needs no moderator if its thread already has a title with just those words. Sending the same words twice for a thread or its duplicates saves them once. If they were known, and no title has them now, they're replaced by a wording that waits.
- A member can have five wordings waiting for one thread and its duplicates. They can withdraw any that isn't attached, and a declined one that they then send again goes back in the queue.
- A moderator can tidy a wording as they attach it. It's then shown without its sender's name. Taking it off again counts as declining it.
- A wording belongs to the thread that it was sent for, and goes with it when that's deleted or reopened, even if it was attached while that was a duplicate.

Duplicates and Review:
- A member has one flag on a thread.
- Review shows 20 wordings, the oldest first, and 20 flagged pairs, those on the oldest threads first. A pair marks each thread that has its own answer as "Answered".
- A duplicate keeps its page and its replies, but takes no new ones. It's listed only on its main thread and for its asker.
- While a main thread's result quotes a duplicate's answer, the result and the thread's page say "Answered under", with a link to that duplicate. The thread counts as unanswered, and its followers get no news of that answer.
- If a main thread becomes a duplicate, its own duplicates move to the new main thread, and stay there if it's reopened. Moving along makes no news or follows.

Hard to find:
- Someone has missed a thread if they posted a duplicate of it, or said that it solved a wording for which the search didn't list it. Each person counts once. A declined wording isn't a miss, and nor is a duplicate that's older than its main thread or has the same asker. Searches that lead nowhere aren't recorded.
- Someone has found a thread if it solved a wording for which the search listed it, even a declined one, and they didn't also miss it in that period. A duplicate's wordings count for its main thread.
- The most missed thread comes first, then the least found, and then the older one.

Following and news:
- A member follows a thread by asking, replying or pressing Follow, and not by "This solved it" or a flag. Follow is on a main thread's page and on a search result with no answer, and is refused for a duplicate.
- Unfollowing drops just that thread's news, and lasts until the member presses Follow or replies there.
- When a duplicate is attached, its followers start following the main thread, unless they had unfollowed that. They keep both if it's reopened.
- In a forum that was saved before there was following, people follow what they asked or replied to, and its main thread, with nothing new.
- News is what somebody else did to a thread while the member followed it: a reply until it's deleted, "Answer chosen" while that reply is the answer, and "Attached to" while the thread is a duplicate. An edit isn't news. A choice or an attachment that's undone and then made again is news again.
- Updates lists each thread that has news once, 20 to a page, with the latest of the news that's left first, and then the older thread. A row leads to the page with its oldest new reply, or else to the first. The navigation counts the threads.
- A page of a thread clears just the news that it shows: its replies, even folded ones, "Attached to", and on the first page "Answer chosen". Any page of a main thread also clears "Attached to" and "Answer chosen", but no replies, for each duplicate under "Also asked as", whether or not the member follows the main thread. All that includes what arrives while the page is open, but a hidden tab waits until it's looked at. A search result clears nothing.
- A new reply is marked "New" until the member reloads or leaves the thread.
- "Mark these read" clears just the listed rows as they were shown, and so neither later news nor a duplicate's row that isn't listed.

Mail about news:
- Someone is mailed once they have news that's an hour old and that no earlier mail counted, at most once in 24 hours, and up to ten minutes late. A mail counts all the news that they have as it's sent, however young. It gives the number of threads, links to Updates and says how to turn it off, and has no titles, names or text from posts.
- The mail's switch is under Your account, and starts on. Once the switch is back on or a disabled account is enabled, news that came meanwhile is mailed as usual.
- If the relay refuses someone's address for good, by answering it with 550 to 553, their mail isn't tried again for 24 hours, whatever happens meanwhile, and counts no news. A mail that fails in any other way is tried again within about ten minutes, for as long as it's still due.
