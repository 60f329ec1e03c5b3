# Reviews

## 2027-01-08, of 52eabb6
Two bugs were found. Neither loses data or gives a wrong match or score.

### Bugs
**1. Deleting a few articles from a full shard, while reviewers run strategies, stops it from publishing until it's restarted.**
- Input:
  1. Start a shard with `STET_MEMORY=256M`. `PUT` articles 1, 2, 3… with the texts of `abstract` in test/shards.py until `ERR full`, which comes at about 20,200. Then `PUBLISH`, and make the edition `e`.
  2. Have two coordinators each repeat `COUNT e word1*`. Meanwhile one editor `DELETE`s every 20th article. All of these get `OK`.
  3. Stop them all, `DROP e`, and `PUBLISH`.
- Right answer: `OK`, and then room for new articles. README.md gives deleting and publishing as the cure for a full shard, and says that one that's full of ordinary abstracts can still publish. NOTES.md excepts editions and deleting *most* of the articles. Here a twentieth was deleted, and no edition is left.
- What it did: `PUBLISH` got `ERR full`, and still did after 73 s with no other caller. So did `PUT`. No new edition can then leave out the deleted articles. After a restart with the same limit, `PUBLISH` worked at once.
- It did the same with a tenth deleted, with `FIND e 10 - word1 OR word2` and a fifth deleted, and at 96M with `FIND e 1000 - w*`. With a fifth deleted, it didn't happen with no searches, with `SEARCH e 1000 - the` in their place, or with only 17,000 articles. With just one coordinator searching, `PUBLISH` worked, but a `PUT` 5 s later still got `ERR full`.

**2. An invisible character beside a parenthesis, a quote or a `*` gets an expression refused.** This one is minor.
- Input: `PUT 1 aspirin and warfarin`, an edition `e`, and `FIND e 10 - <U+FEFF>(aspirin OR warfarin)`, as when a strategy is read from a file that has a byte order mark.
- Right answer: article 1. NOTES.md says that U+200C, U+200D, U+2060 and U+FEFF "are skipped, as if they weren't there", and `<U+FEFF>aspirin` does find it. If that's meant only within a term, NOTES.md should say so.
- What it did: `ERR bad_query`, from `COUNT` too. So did `<U+FEFF>"aspirin and"`, `aspir*<U+2060>` and `(aspirin)<U+200C>`.

### For the owner to decide
Each of these was tried, and follows the written rules or lies outside them, but could hurt a user.
- **Other databases' syntax counts 0, with no warning.** `tumo?r` and `aspirin[tiab]` are read as the phrases "tumo r" and "aspirin tiab", though `tum*r` is refused. Should they be refused too?
- **Some spellings are missed, with no warning.** `aspirin` misses "aspirin¹", `mu-opioid` misses "μ-opioid", `IFN-gamma` misses "IFNγ", `deltaF508` misses "∆F508" (U+2206), `TGF-beta1` misses "TGF-ß1", `alpha-synuclein` misses "ɑ-synuclein", `crohn` misses "Crohnʼs" (U+02BC), and `antibody` misses the word with U+200B inside it.
- **Punctuation is lost.** `CD4+ NOT CD4−` finds nothing, and `"growth factor"` finds "tumour growth. Factor x".
- **After an upgrade, a new edition misses a stored "TNF-α" by both spellings** until the article is sent again. No request tells an editor which articles are left.
- **A peer's token is enough to shut it out.** After `SUMMARY 9007199254740991 0 0` under its name, its lower numbers get `ERR stale` until `FORGET`. Each of its peers has that token.
- **An article that's on two shards is counted by both,** and a deleted one is still found in older editions.
- **A restart can take away the room that deleting made.** With a tenth of a full shard deleted and published, `PUT` worked, but got `ERR full` after a restart. With a quarter deleted, it worked both times.
- **A data file that's cut short after a crash is accepted.** With half of it gone, the shard started with 160 of its 220 confirmed articles and without its edition, and logged only that it was removing 340 bytes. After a clean stop, the same damage is refused.
- **Replacing the data folder of a running shard isn't noticed.** A `PUT` was then confirmed, and wasn't in the new folder after a restart.

### What else was tried, and held
- Three real shards, through 60 rounds of edits, moves, kills and dropped editions. 2,900 drawn expressions, paged in drawn sizes, had the matches, counts and scores of an independent model.
- Every Unicode character in an abstract, followed by `PUBLISH`. Lines at and over 64 KiB, cut short, with CRLF or bad UTF-8, and a bad line among good ones.
- A summary at and over 32 MiB, an edition of 256 shards with the largest counts, a restart with those, and delivery to 100 peers at once under a memory limit.
- The largest expressions on 50,000 abstracts, which took at most 8 s, and twelve at once while others edited, searched and published.
- A token in the wrong role, a peer with this shard's name, and the limits on idle and slow callers.
- A data file that was emptied, damaged or removed, and a second shard on the same folder through a link. Each was refused.
