# Notes

## Open questions
- May a writer still choose someone for a bare number, such as `@10`, that an older release saved as a waiting mention? Rule 7 is taken to be about new mentions, as it was for `/@` and joined names. So today they may, though it notifies nobody by itself.

## Rules that must always hold
1. A highlight points to exactly the characters that were written, and never separates a letter from its vowel sign. That goes for a preview's highlights too, and a preview's own edges never separate them either.
2. A post that has the name I'm searching for is in my inbox, once, whichever script it's in. A name that differs by more than the editors' listed variations, and one of their listed endings, isn't.
3. A spelling that I reject stops matching for me, and nothing changes for anybody else.
4. A mention that could mean several people notifies nobody until its writer chooses, whatever else the writer does, and then only the person chosen. The same goes for one that's `unknown`.
5. Nobody else can see or change my searches, my rejections or my inbox.
6. Only editors change the tables, and only its writer changes a post, though an editor may take one down.
7. Nobody is notified by a link's `/@`, by a bare number, or by just the first part of a joined name.
8. Once I've changed my password, neither the old one nor an earlier token gets anyone in.
9. Nobody is notified through an ending unless the writer chooses them.
10. Nothing matches for me through a base that I've rejected.
11. Adding an ending never takes a post out of an inbox, or lists it twice. With no lists, words match only as they're written.
12. A preview is a piece of the post just as it was written, and is never longer than I asked for.
13. Asking for previews changes nothing else in my inbox.
14. Another member's flood may slow my inbox, but doesn't shut me out of it or lose me a post, whatever the list of variations.

## Other rules
- A word is a run of letters and digits with their marks and joiners. Any character that isn't drawn counts as a joiner, so a zero-width space never parts words. Korean's four filler letters, such as U+3164, show as blanks but are letters. A spelling ignores case, joiners and Unicode's equivalent encodings, and nothing else.
- A keycap (a digit from 0 to 9, then U+20E3) and ℹ (U+2139) part words as 📍 does, and are in no word, with or without U+FE0F or any other joiner. That goes for what's already saved too. So an older rejection of `1️⃣Rampur` is now one of `rampur`, even if its reader has that already. An older search, rejection or exception that's left with no word matches nothing, and can still be deleted.
- Only whole words match, one for one. So "Rampur" misses "Ram Pur", and finds रामपुरात only if an editor has listed that ending.
- Where a word's spelling ends with a listed ending's, and is longer, each of the ending's replacements gives a *base*. Every ending that fits counts, from every list, but a base is never shortened again. A word with an exception has no bases, and nor has one of over 64 characters.
- A base is a spelling, so a replacement's first sign may merge with the letter before it. It's read like any word, and its ending uses up no variation. One of over 64 characters matches nothing.
- A search also matches where its last word matches a base of the post's word. Its earlier words match only as written, and its own words are never shortened.
- A search's highlight covers the whole word, ending included. If it matches only through a base, its `base` has its words' spellings, with the first base that counts, in code point order, in place of the last.
- A new search finds older posts.
- A search of several words matches those words in order, whatever spaces or punctuation are between them. Highlights of different searches may overlap.
- A character that's in no table stands for a sound named after itself, so a word matches its own spelling even with no tables.
- No two scripts may list the same letter.
- A change to the tables applies at once to every inbox, but never changes whom a mention has notified.
- A reader's own posts can be in their inbox. It keeps no record of what's been read.
- A preview neither starts nor ends just before a mark, or before joiners that lead to one, except at the post's own start. It may start or end after a virama.
- Within that, it starts as early as it can, up to 10 characters before its item's earliest highlight. From there it goes on as far as it can, up to as many as were asked for, from 20 to 200. It has the highlights that begin inside it, cut short at its end. If a highlight's first letter has more marks than fit, the preview ends before that highlight, and so may have none, or be empty.
- If a reader's searches have over 50,000 spellings and bases on the board, or take more than a second or two to look up, their pages go through the board's posts in turn, so many may be empty.
- A rejection covers all of its reader's searches, and mentions of them, even one that its writer chose. The writer still sees `notified`, since rejections are private.
- Rejecting a word also stops every phrase that contains it. Rejecting a phrase leaves its words alone. Both apply to older posts, and can be undone.
- A base doesn't count for a reader if the words, with it in place of the last, contain one of their rejections. They may still match as written, or through another base. A mention's highlight has no `base`, and only a rejection of what's written hides it.
- A mention goes on across a single `_`, `-`, U+2010, U+2011, `.`, `॰`, `'` or `’` that has a word straight after it, and ends at anything else that's drawn, or at a space.
- A mention could mean anyone, its writer included, whose login name or full name has words that sound like it, as it's written or with a base in place of its last word. People's own names are never shortened. An exact spelling doesn't win over a similar one, and nobody's rejections narrow the candidates.
- A new mention notifies by itself only if it could mean just one person, and fits them as written. Otherwise it's `ambiguous` if it could mean anyone at all, even one person.
- A saved post keeps the mentions that it was given, even if the same text would now get others, and each keeps its place, with any emoji in it. Its writer may still choose for one that's waiting.
- The writer of an `ambiguous` or `unknown` mention may choose anyone whom it could mean at that time. The choice is final, and puts the post at the top of that person's inbox.
- Login names and full names are public. Posts can't be edited, and accounts can't be deleted.
- There's no hourly limit on posts, and members can't be suspended.
- A member may have 10,000 posts, 50 searches and 1,000 rejections. A post has up to 4,000 characters and 20 mentions, and a full name up to 100 characters.
- A search, a rejection or a mention has up to 6 words of up to 64 characters. A longer mention is `unknown`, and a longer word in a post matches nothing.
- There may be 32 scripts, 5,000 exceptions and 200 variations, of which a word may use up to 3. A script has up to 500 keys in each section, and must fit in a request of 64 KiB.
- There may be 32 lists of 300 endings. An ending has 1 to 16 letters or signs, and 1 to 4 replacements of up to 8, not counting joiners. If two of a list's endings differ only in case or joiners, both count.
