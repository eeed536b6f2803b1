# Notes

## Rules that must always hold
1. A highlight points to exactly the characters that were written, and never separates a letter from its vowel sign.
2. A post that has the name I'm searching for is in my inbox, once, whichever script it's in. A name that differs by more than the editors' listed variations isn't.
3. A spelling that I reject stops matching for me, and nothing changes for anybody else.
4. A mention that could mean several people notifies nobody until its writer chooses, and then only the person chosen.
5. Nobody else can see or change my searches, my rejections or my inbox.
6. Only editors change the tables, and only its writer changes a post, though an editor may take one down.
