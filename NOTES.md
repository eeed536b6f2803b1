# Notes

## Rules that must always hold
1. A highlight or a preview is exactly the characters that were written, and never separates a letter from its vowel sign. That goes for a preview's highlights too.
2. A post that has the name I'm searching for is in my inbox, once, whichever script it's in. A name that differs by more than the editors' listed variations, and one of their listed endings, isn't. Adding an ending never takes a post out.
3. A spelling that I reject stops matching for me, as written or as a base, and nothing changes for anybody else.
4. A mention that could mean several people, or nobody, or that only fits through an ending, notifies nobody until its writer chooses, whatever else the writer does. It then notifies only the person chosen.
5. No new mention comes from a link's `/@`, from a bare number, or from just the first part of a joined name.
6. Nobody else can see or change my searches, my rejections or my inbox.
7. Only editors change the tables, and only its writer changes a post, though an editor may take one down.
8. Once I've changed my password, neither the old one nor an earlier token gets anyone in.
9. A preview is never longer than I asked for, and asking for one changes nothing else in my inbox.
10. Another member's flood may slow my inbox, but doesn't shut me out of it or lose me a post, whatever the list of variations.

## Other rules
These are the ones that neither SPEC.md nor README.md gives. A *sign* is any of Unicode's combining marks, such as a vowel sign, a virama or an accent.

### Words
- A word is a run of letters and digits with their signs and joiners. Any character that isn't drawn counts as a joiner, so a zero-width space never parts words. Korean's four filler letters, such as U+3164, show as blanks but are letters.
- A keycap is a digit from 0 to 9 and then U+20E3, with or without joiners between them.
- A spelling ignores case, joiners and Unicode's equivalent encodings, and nothing else.
- A character that's in no table stands for a sound named after itself, so a word matches its own spelling even with no tables.

### Searches and inboxes
- Only whole words match, one for one and in order, whatever spaces or punctuation are between them. So "Rampur" misses "Ram Pur". Highlights of different searches may overlap.
- A new search, a new rejection or a change to the tables applies at once, to older posts too.
- A reader's own posts can be in their inbox. It keeps no record of what's been read.
- If a reader's searches have over 50,000 spellings and bases on the board, or take more than a second or two to look up, their pages go through the board's posts in turn.
- If a highlight's first letter has more signs than fit in a preview, the preview ends before that highlight, and may be empty.

### Endings
- A word has to be longer than an ending to lose it. Every ending that fits counts, from every list, even two of one list that differ only in case or joiners.
- A base is a spelling, so a replacement's first sign may merge with the letter before it. It's read like any word, and its ending uses up no variation.
- Only the words of a post or a mention are shortened, and never those of a search or of a person's name.
- A highlight's `base` has the spellings of all its words, with the base in place of the last. Bases are tried in code point order.

### Rejections
- A rejection covers all of its reader's searches, and mentions of them, even one that its writer chose. The writer still sees `notified`, and nobody's rejections narrow whom a mention could mean.
- Rejecting a word also stops every phrase that contains it. Rejecting a phrase leaves its words alone.

### Mentions
- A mention could mean anyone, its writer included, whose login name or full name has words that sound like it. An exact spelling doesn't win over a similar one.
- Its writer chooses among those whom it could mean at the time of the choice, which puts the post at the top of that person's inbox.
- Login names and full names are public, and accounts can't be deleted.

### Limits
- A full name has up to 100 characters.
- A search or a rejection has up to 6 words of up to 64 characters. A longer word or base matches nothing, a longer word has no bases, and a mention with one is `unknown`.
- There may be 32 scripts, 5,000 exceptions and 200 variations, of which a word may use up to 3. A script has up to 500 keys in each section, and must fit in a request of 64 KiB. No two scripts may list the same letter.
- Joiners don't count towards the length of an ending or a replacement.

### Data from older releases
- A saved post keeps the mentions that it was given, each in its place and with any emoji in it, even if the same text would now get others. Its writer may choose someone for any that's waiting, even a bare number such as `@10`.
- Everything else is split into words as new text is. So an older rejection of `1️⃣Rampur` is one of `rampur`, even if its reader has that already. One that the first release parted at a zero-width space stays two words. A search, a rejection or an exception that's left with no word matches nothing, and can still be deleted.
