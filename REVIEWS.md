# Reviews

## 2027-01-09, of ba38a1d
**No bug found.** All of this was tried on the built server:
- 361 random boards, against a model of the rules that I wrote in Python. A third had the sample tables, and the rest had random scripts, variations, exceptions and endings, with signs that merge or change places. They agreed on about 500,000 highlights, 57,000 mentions and 145,000 previews, and on the inbox's order across pages. That includes choices and rejections, and inboxes read as they are during a flood.
- Odd text (joiners, NUL, emoji, thousands of marks on one letter), odd login names and cursors, and 18 ways to write `preview`.
- Strangers, a dismissed editor, repeated requests, two choices at once, 60 new searches at once, and a change of password.
- A kill and a restart, two servers on one folder, a linked folder, and a journal that's cut in half or emptied, which the server refuses to open.
- 32 scripts, 200 variations, 5,000 exceptions, and one member crowding the server with slow posts. With 60,000 posts of 40 made-up words, a page takes 0.3 s for 5 searches, and 3 s for 50.

### For the owner to decide
Each of these is as README.md or NOTES.md says, but could hurt a user. All were seen with the sample tables, and the worst are first.

1. **One member can bury other readers' posts.** In 8 s, one account posted 3,000 posts of words that nearly match Rampur (`rampur`, seven silent signs and `x`). To reach the one real post before them, a reader with one search for Rampur then needed 7 pages and 16 s. One with 50 such searches needed 215 pages and 77 s. All but one page were empty. An editor can only take the posts down one at a time. Should an editor be able to suspend a member, and remove all their posts at once?
2. **A mention of one person can notify another, and that's final.** If Gopal Singh is the only Gopal, `@Gopal Rao` notifies him, and so does `@गोपाल॰राव`. So does `@Gopal‐Rao` with Unicode's hyphen (U+2010), a non-breaking hyphen or an en dash, though it looks like `@Gopal-Rao`, which rule 7 covers. Should those signs join a name too?
3. **An `@` that isn't meant as a mention can notify, or stop a post.** `https://x.org/?u=@gopal` and `@Gopal@mastodon.social` notify Gopal Singh. `Meeting @10 in the hall` notifies the member `sita_10`. A price list of 21 items, such as `item1 @101`, gets 400 for having over 20 mentions. Should a number, or an `@` anywhere in a link, be a mention?
4. **A rejection hides a mention without telling anyone.** Kamal Das rejects कमाल, as he might to tidy a search. A later `@कमाल come` tells its writer `notified`, but his inbox stays empty. Should a rejection cover mentions?
5. **Rejecting a highlight's `base` doesn't always hide it.** With the search रामपुर, the post रामपुरात has the `base` रामपुर. Once that's rejected, the same word is marked with the `base` रामपुरा, which has to be rejected too. Mathura and Krishna do the same. Also, a Gopal who has rejected गोपाल still gets `@गोपालला` if its writer chooses him. NOTES.md allows both, but a reader of rule 10, or of README.md's "rejecting its `base` hides them all", wouldn't expect them.
6. **A preview's edge can change a word** (the open question in NOTES.md). At 20, the preview of `सीता xxxxxxxxxxx कमला जी` for Sita ends with कमल, which is another name. That of `आज गाँव में मेला है रामपुर में` for Rampur starts with a bare ं. A preview is empty if the post starts with a highlight whose first letter has 25 marks, but only crafted text has that.

## 2027-01-09, of b582204
**One bug found.** This review looked where the last one didn't, all on the built server:
- Floods together with looser lists of variations, and those lists on an ordinary board of 20,000 posts.
- 30,000 members, with mentions of common names and the pages of `GET /people`.
- Data saved by two older releases (125897c and 000f34f), and going back to them, which they refuse.
- 25 kills during posts, choices and deletions, and a journal that can't grow. Nothing that was acknowledged was lost.
- The quotas on posts and rejections under racing requests, one idempotency key from several callers, changes to `ADMIN_NAME`, and 16 malformed tables and paths.
- 52,000 characters, sent as rejections as written, decomposed and as the server spells them. Boards full of the posts that are hardest to normalize. Real names, and emoji and punctuation beside a name.

### Bug: with a looser list of variations, one member's flood shuts a reader out of their inbox
**Input.** Load the sample tables, and then:
1. An editor sets `max_per_word` to 3, and lets any sound be dropped. That is, they add `{"one": S, "other": ""}` to the 38 sample pairs for each S of `a aa i ii u uu e o ai au k kh g gh c ch j jh T Th D Dh N t th d dh n p ph b bh m y r l L v sh s h z f zh`. That makes 82 pairs, of the 200 allowed.
2. A reader saves one search, चंदननगर.
3. Another member writes 3,000 posts of 60 words, which takes a few seconds. Each word is `can`, then 60 signs drawn at random from U+0901, U+0981, U+0A01 and U+0A81, and then `x`.
4. Someone posts चंदननगर, and the reader asks for `GET /inbox`.

**The right answer** is 200, with that post first. README.md says that an inbox is still answered after such a flood. NOTES.md says that pages go through the posts in turn once a lookup takes more than a second or two, and only warns of a timeout for searches that are runs of silent signs. With the sample variations, the same board answers in 2 s.

**What it did.** It gave 504 after 30 s, with no items and no `next`. That list is near the edge: floods with other signs got their page in 25 to 28 s. For a surer case, use 167 pairs: those 44, and each of `n`, `h` and `a` with each of the other 41 sounds. That gave 504 every time, with `limit=1` and after a restart too, though the inbox took 1 ms before the flood. Milder lists only slow it: with just `a`, `h`, `y` and `n` droppable, a like flood for Anantanagar took 5 s.

### For the owner to decide
None of these breaks a written rule of today's program, but each could hurt a user. The worst are first.

1. **An admin can never be removed.** Restarting with a new `ADMIN_NAME` adds a second admin, but their `DELETE /editors/admin` gets 409, and the first can still change the tables. So whoever learns the admin's password, and changes it first, keeps the role. Should the operator be able to dismiss an admin?
2. **The sample tables can notify the wrong person, and miss common names.** `@कमल` (Kamal) notifies Kamala Devi, and `@विजय` notifies Vijaya Rao, if nobody else fits. `@Singh` notifies Gopal Singh though राम सिंह is a member, since Singh doesn't match सिंह. Hyderabad misses हैदराबाद and హైదరాబాద్, Ludhiana misses लुधियाना, Ernakulam misses എറണാകുളം, and Krishna misses கிருஷ்ணா. Should the samples come with exceptions?
3. **Some emoji count as part of the next word.** A search for Rampur misses `1️⃣Rampur` and `ℹ️रामपुर`, and `1️⃣@Gopal` has no mention, though `📍रामपुर` is found. Unicode has a digit or a letter in those emoji, and numbered notices are often typed that way. Should they part words?
4. **A large board with loose variations can refuse a post's mentions.** With 30,000 members, and 132 pairs of which a word may use 3, a mention of two words takes 50 ms. A post with 20 of `@गोपाल_शर्माला` then got 422. With the sample variations, 20 mentions took at most 0.2 s.
5. **One kind of rejection from the first release no longer works.** `Raam`, U+200B, `pur` was saved by 125897c as two words. It's now one word, so the post that it hid is back in the inbox until it's rejected again. This only matters if a board ran that release.
