# Notes

## Open questions
None.

## Rules that must always hold
Who may see and do what:
- Reading needs a sign-in. A visitor can only join, sign in or reset their password.
- A member can search, read every thread, follow one, ask, reply, say that a thread solved their wording, and flag a duplicate.
- A moderator can also attach and decline wordings, attach and reopen duplicates, reword titles, delete any post, see which threads are hard to find, and invite and disable members.
- An admin can also give out roles.
- A member never learns from the forum which email address another account has.

The search:
- The threads that share the most words with a question come first.
- A thread is scored by its single best title, so piling up similar titles never lifts it.
- A thread appears once in the results.
- The search, its highlighting and "the search already knows this wording" agree on which words are the same.
- An emoji at either end of a title or a question never changes what a search finds.
- A member's wording affects searches only while a moderator has it attached. Until then, only that member and the moderators can see it.
- An extra title exists just while its wording's status is attached, and is on the thread that the wording was sent for.
- A search result quotes only the current answer of its thread, or of one of that thread's current duplicates.
- A flag changes nobody's search. Only its sender and the moderators can see it.
- Only a moderator can change which titles lead to an existing thread.
- A duplicate always leads straight to a main thread, which exists and isn't itself a duplicate.

Posts:
- Nobody posts, flags or sends a wording in someone else's name. This goes by account, since names may repeat.
- Nothing that a member can type or do gives their post a badge that isn't theirs.
- Only its author can change the text of a question or a reply. Only they or a moderator can delete it.
- Only the asker or a moderator chooses a thread's answer, which is one of its replies.
- Only its sender or a moderator can remove a flag or a wording, unless it goes with a deleted thread.
- A wording stays as it was sent, apart from the status that a moderator gives it.
- A new thread has a higher id than any before it.
- Nothing is left pointing at a deleted thread.

Following:
- A reply that's new to someone stays new until they've been shown it, mark it read or unfollow, or it's deleted.
- Nobody else, even an admin, is shown whether someone follows a thread or what they've read.
- Opening a thread changes nobody else's news.
- Opening a thread never starts or ends a follow.

## Other rules
- The search ignores case, accents, common English endings and filler words such as "how", "my" and "not". A repeated word counts once. Only titles are searched, and not details or replies.
- A word matches its regular forms in -s, -es, -ed and -ing, even a short one such as "use" or "PC".
- Two words of one syllable that differ by a silent e are different words, and each keeps its own forms. README.md has the limits of this rule and the last.
- The limits on which words match are accepted, such as that "HTTPS" matches "HTTP".
- A contraction or a possessive counts as the word that it's made from, so "I'd" doesn't match "ID".
- A hyphen after a number counts as a space, as in "64-bit". After a prefix of one or two letters it's ignored, so "Wi-Fi" matches "wifi".
- A word of one letter that's directly followed by "++" or "#" takes those marks as part of itself, and ends there. Its possessive still counts as that word, so "C#'s" is just "C#". Other symbols are ignored.
- An emoji is ignored like any other symbol, even a keycap digit or "ℹ". A character that shows nothing is never a word. A soft hyphen or an invisible mark, such as a variation selector, is passed over, and other invisible characters count as spaces.
- A mark that shows is part of its letter's word, so "काम" doesn't match "कम". Marks alone aren't a word.
- The search reads 640 bytes of a question, from its first word.
- Endings and filler words are English. Other languages match on whole words, which won't help one that's written without spaces.
- A posted question is searchable at once by its own title.
- The search lists at most eight threads. A tie goes to the title with fewer other words, and then to the older thread.
- A title needs at least one word that the search counts. One that was saved without any stays. If a saved title or wording shows nothing, every screen has "(no title)" in its place.
- An asker can delete their thread only while it has no replies or extra titles, and isn't a duplicate.
- Deleting a thread is refused if its title, its details, which replies and extra titles it has, or the words of its first nine extra titles have changed since it was shown.
- A wording belongs to the thread that it was sent for, and goes with it when that's deleted or reopened, even if it was attached while that was a duplicate.
- The confirmation for deleting a duplicate names the main thread, and quotes the titles that it will lose: the duplicate's own, and then its attached wordings in the order that they were sent. It quotes ten at most, and says how many more there are.
- Anyone may join. Disabling an account leaves its posts, wordings and flags, which moderators remove one at a time.
- A member can add 300 questions, replies, wordings and flags in all in a day, which starts with the first of them. Deleting one gives nothing back. Moderators have no limit.
- A question or a reply by a moderator or an admin has a "Moderator" badge wherever its author's name is shown, the lists of threads included. A reply from the account that asked the question has an "Asker" badge, and can have both.
- Badges go by account and by its role today, so a promotion or a demotion shows on old posts. Disabling an account doesn't change them. Members learn nothing else about an account.
- On a thread's page, moderators and admins see the author's email address with the question and each reply. On a page that's already open, it can take two seconds to come or go.
- Deleting a post is refused if it has been edited since it was shown. To stop someone who keeps editing, a moderator disables the account first.
- A badge looks unlike any text in a name. A name that doesn't fit on one line is cut short.
- A thread's page is usable within two seconds, whatever its posts hold. For that, a post past README.md's limits starts folded, and shows just its start. A folded reply counts as shown, and so stops being news.
- Far from the screen, a post's code may have no colors or be left as it was typed, so it can be printed that way.
- Unfolded, a post shows all of its text, apart from its ``` marks. A single word after an opening ``` names the code's language.
- A thread shows 50 replies to a page, with its answer first. Posting a reply goes to the last page.
- The review screen shows 20 wordings, the oldest first, and 20 flagged pairs, those on the oldest threads first.
- A wording needs no moderator if its thread already has a title with just those words. Sending the same words twice for a thread or its duplicates saves them once. If they were known, and no title has them now, they're replaced by a wording that waits.
- A member can have five wordings waiting for one thread and its duplicates, and can withdraw any that isn't attached.
- A member can withdraw a declined wording and send it again, which puts it back in the queue.
- A moderator can tidy a wording as they attach it. It's then shown without its sender's name. Taking it off again counts as declining it.
- A duplicate keeps its page and its replies, but takes no new ones. It's listed only on its main thread and for its asker.
- While a main thread has no answer of its own, its search result quotes the answer of its oldest answered duplicate, which is the first that was asked. The result and the thread's page then say "Answered under", with a link to that duplicate. It still counts as unanswered, and that makes no news.
- Under Review, a flagged pair marks each thread that has its own answer as "Answered".
- If a main thread becomes a duplicate, its own duplicates move to the new main thread, and stay there if it's reopened. If it's deleted, they're reopened.
- Someone has missed a thread if they posted a duplicate of it, or said that it solved a wording for which the search didn't list it. Searches that lead nowhere aren't recorded.
- Each person counts once toward a thread's misses. A declined wording isn't a miss, and nor is a duplicate that's older than its main thread or has the same asker.
- Someone has found a thread if it solved a wording for which the search listed it, even a declined one, and they didn't also miss it in that period. A duplicate's wordings count for its main thread.
- Hard to find puts the most missed thread first, then the least found, and then the older one.
- After "This solved it", the page offers to send the last few wordings that the member tried as well. It forgets them at a reload.
- A member has one flag on a thread. It changes nothing until a moderator attaches the duplicate.
- Asking or replying follows that thread. So does Follow, which is on a main thread's page and on a search result with no answer. Following a duplicate is refused. "This solved it" and flagging follow nothing.
- Unfollowing drops that thread's news, and lasts until the member presses Follow or replies there. Following a thread that they already follow keeps its news.
- When a duplicate is attached, its followers start following the main thread, unless they had unfollowed that. They keep both if it's reopened. A duplicate that only moves along with its main thread makes no news or follows.
- In a forum that was saved before there was following, people follow what they asked or replied to, and its main thread, with nothing new.
- News is what somebody else did to a thread while the member followed it: a reply until it's deleted, "Answer chosen" while that reply is the answer, and "Attached to" while the thread is a duplicate. An edit isn't news. A choice or an attachment that's undone and then made again is news again.
- Updates lists each thread that has news once, 20 to a page, with the latest of the news that's left first, and then the older thread. A row leads to the page with its oldest new reply, or else to the first. The navigation counts the threads.
- Of a thread's own news, opening it clears just what its page shows, and what arrives there, but in a hidden tab not until that's looked at. So only the first page clears "Answer chosen", and any page clears "Attached to". A search result clears nothing.
- Any page of a main thread also clears "Attached to" and "Answer chosen" for every duplicate under "Also asked as", whether or not the member follows the main thread. That includes what arrives while it's open, but in a hidden tab not until that's looked at. A duplicate's new replies stay new.
- Opening a duplicate clears nothing of its main thread or of the other duplicates. Marking a main thread's row read, or unfollowing it, leaves its duplicates' rows alone.
- A new reply is marked "New" until the member reloads or leaves the thread.
- "Mark these read" clears the listed rows as they were shown, and nothing that came later.
- Someone is mailed once they have news that's an hour old and that no earlier mail counted, at most once in 24 hours, and up to ten minutes late. A mail counts all the news that they have as it's sent, however young. It gives the number of threads, links to Updates and says how to turn it off, and has no titles, names or text from posts.
- The mail's switch is under Your account, and starts on. A disabled account gets no mail. Once the switch is back on or the account is enabled, news that came meanwhile is mailed as usual.
- If the relay refuses someone's address for good, by answering it with 550 to 553, their mail about news isn't tried again for 24 hours, whatever happens meanwhile. A refused mail counts no news.
- A mail that fails in any other way is tried again within about ten minutes, for as long as it's still due. One that the relay took without confirming can therefore arrive twice.
- Following and reading don't count toward the daily limit, and work once it's reached.
