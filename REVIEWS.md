# Reviews

## 2027-01-09, of ba38a1d
**No bug found.** All of this was tried on the built server:
- 361 random boards, against a model of the rules that I wrote in Python. A third had the sample tables, and the rest had random scripts, variations, exceptions and endings, with signs that merge or change places. They agreed on about 500,000 highlights, 57,000 mentions and 145,000 previews, and on the inbox's order across pages. That includes choices and rejections, and inboxes read as they are during a flood.
- Odd text (joiners, NUL, emoji, thousands of marks on one letter), odd login names and cursors, and 18 ways to write `preview`.
- Strangers, a dismissed editor, repeated requests, two choices at once, 60 new searches at once, and a change of password.
- A kill and a restart, two servers on one folder, a linked folder, and a journal that's cut in half or emptied, which the server refuses to open.
- 32 scripts, 200 variations, 5,000 exceptions, and one member crowding the server with slow posts. With 60,000 posts of 40 made-up words, a page takes 0.3 s for 5 searches, and 3 s for 50.

### For the owner to decide
Each of these is as README.md or NOTES.md says, but could hurt a user. All were seen with the sample tables, and the worst are first.

1. **One member can bury other readers' posts.** In 8 s, one account posted 3,000 posts of words that nearly match Rampur (`rampur`, seven silent signs and `x`). To reach the one real post before them, a reader with one search for Rampur then needed 7 pages and 16 s. One with 50 such searches needed 215 pages and 77 s. All but one page were empty. An editor can only take the posts down one at a time. Should an editor be able to suspend a member, and remove all their posts at once?
2. **A mention of one person can notify another, and that's final.** If Gopal Singh is the only Gopal, `@Gopal Rao` notifies him, and so does `@गोपाल॰राव`. So does `@Gopal‐Rao` with Unicode's hyphen (U+2010), a non-breaking hyphen or an en dash, though it looks like `@Gopal-Rao`, which rule 7 covers. Should those signs join a name too?
3. **An `@` that isn't meant as a mention can notify, or stop a post.** `https://x.org/?u=@gopal` and `@Gopal@mastodon.social` notify Gopal Singh. `Meeting @10 in the hall` notifies the member `sita_10`. A price list of 21 items, such as `item1 @101`, gets 400 for having over 20 mentions. Should a number, or an `@` anywhere in a link, be a mention?
4. **A rejection hides a mention without telling anyone.** Kamal Das rejects कमाल, as he might to tidy a search. A later `@कमाल come` tells its writer `notified`, but his inbox stays empty. Should a rejection cover mentions?
5. **Rejecting a highlight's `base` doesn't always hide it.** With the search रामपुर, the post रामपुरात has the `base` रामपुर. Once that's rejected, the same word is marked with the `base` रामपुरा, which has to be rejected too. Mathura and Krishna do the same. Also, a Gopal who has rejected गोपाल still gets `@गोपालला` if its writer chooses him. NOTES.md allows both, but a reader of rule 10, or of README.md's "rejecting its `base` hides them all", wouldn't expect them.
6. **A preview's edge can change a word** (the open question in NOTES.md). At 20, the preview of `सीता xxxxxxxxxxx कमला जी` for Sita ends with कमल, which is another name. That of `आज गाँव में मेला है रामपुर में` for Rampur starts with a bare ं. A preview is empty if the post starts with a highlight whose first letter has 25 marks, but only crafted text has that.
