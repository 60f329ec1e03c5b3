# Reviews

## 2027-01-08, of 52eabb6
Two bugs were found. Neither loses data or gives a wrong match or score.

### Bugs
**1. Deleting a few articles from a full shard, while reviewers run strategies, stops it from publishing until it's restarted.**
- Input:
  1. Start a shard with `STET_MEMORY=256M`. `PUT` articles 1, 2, 3… with the texts of `abstract` in test/shards.py until `ERR full`, which comes at about 20,200. Then `PUBLISH`, and make the edition `e`.
  2. Have two coordinators each repeat `COUNT e word1*`. Meanwhile one editor `DELETE`s every 20th article. All of these get `OK`.
  3. Stop them all, `DROP e`, and `PUBLISH`.
- Right answer: `OK`, and then room for new articles. README.md gives deleting and publishing as the cure for a full shard, and says that one that's full of ordinary abstracts can still publish. NOTES.md excepts editions and deleting *most* of the articles. Here a twentieth was deleted, and no edition is left.
- What it did: `PUBLISH` got `ERR full`, and still did after 73 s with no other caller. So did `PUT`. No new edition can then leave out the deleted articles. After a restart with the same limit, `PUBLISH` worked at once.
- It did the same with a tenth deleted, with `FIND e 10 - word1 OR word2` and a fifth deleted, and at 96M with `FIND e 1000 - w*`. With a fifth deleted, it didn't happen with no searches, with `SEARCH e 1000 - the` in their place, or with only 17,000 articles. With just one coordinator searching, `PUBLISH` worked, but a `PUT` 5 s later still got `ERR full`.

**2. An invisible character beside a parenthesis, a quote or a `*` gets an expression refused.** This one is minor.
- Input: `PUT 1 aspirin and warfarin`, an edition `e`, and `FIND e 10 - <U+FEFF>(aspirin OR warfarin)`, as when a strategy is read from a file that has a byte order mark.
- Right answer: article 1. NOTES.md says that U+200C, U+200D, U+2060 and U+FEFF "are skipped, as if they weren't there", and `<U+FEFF>aspirin` does find it. If that's meant only within a term, NOTES.md should say so.
- What it did: `ERR bad_query`, from `COUNT` too. So did `<U+FEFF>"aspirin and"`, `aspir*<U+2060>` and `(aspirin)<U+200C>`.

### For the owner to decide
Each of these was tried, and follows the written rules or lies outside them, but could hurt a user.
- **Other databases' syntax counts 0, with no warning.** `tumo?r` and `aspirin[tiab]` are read as the phrases "tumo r" and "aspirin tiab", though `tum*r` is refused. Should they be refused too?
- **Some spellings are missed, with no warning.** `aspirin` misses "aspirin¹", `mu-opioid` misses "μ-opioid", `IFN-gamma` misses "IFNγ", `deltaF508` misses "∆F508" (U+2206), `TGF-beta1` misses "TGF-ß1", `alpha-synuclein` misses "ɑ-synuclein", `crohn` misses "Crohnʼs" (U+02BC), and `antibody` misses the word with U+200B inside it.
- **Punctuation is lost.** `CD4+ NOT CD4−` finds nothing, and `"growth factor"` finds "tumour growth. Factor x".
- **After an upgrade, a new edition misses a stored "TNF-α" by both spellings** until the article is sent again. No request tells an editor which articles are left.
- **A peer's token is enough to shut it out.** After `SUMMARY 9007199254740991 0 0` under its name, its lower numbers get `ERR stale` until `FORGET`. Each of its peers has that token.
- **An article that's on two shards is counted by both,** and a deleted one is still found in older editions.
- **A restart can take away the room that deleting made.** With a tenth of a full shard deleted and published, `PUT` worked, but got `ERR full` after a restart. With a quarter deleted, it worked both times.
- **A data file that's cut short after a crash is accepted.** With half of it gone, the shard started with 160 of its 220 confirmed articles and without its edition, and logged only that it was removing 340 bytes. After a clean stop, the same damage is refused.
- **Replacing the data folder of a running shard isn't noticed.** A `PUT` was then confirmed, and wasn't in the new folder after a restart.

### What else was tried, and held
- Three real shards, through 60 rounds of edits, moves, kills and dropped editions. 2,900 drawn expressions, paged in drawn sizes, had the matches, counts and scores of an independent model.
- Every Unicode character in an abstract, followed by `PUBLISH`. Lines at and over 64 KiB, cut short, with CRLF or bad UTF-8, and a bad line among good ones.
- A summary at and over 32 MiB, an edition of 256 shards with the largest counts, a restart with those, and delivery to 100 peers at once under a memory limit.
- The largest expressions on 50,000 abstracts, which took at most 8 s, and twelve at once while others edited, searched and published.
- A token in the wrong role, a peer with this shard's name, and the limits on idle and slow callers.
- A data file that was emptied, damaged or removed, and a second shard on the same folder through a link. Each was refused.

## 2027-01-08, a second review, of 8721fff
This one looked where the first didn't. The code is the same, so the first review's findings stand. One more bug was found, which loses no data and gives no wrong match or score.

### Bugs
**1. Once a full shard has been restarted, deleting a quarter of its articles makes no room, and can stop it from publishing.** It looks like the first review's bug 1, but needs no searches, no edition and no two callers at once.
- Input:
  1. Start a shard with `STET_MEMORY=96M`. From one editor, `PUT` articles 1, 2, 3… with the texts of `abstract` in test/shards.py until `ERR full`, which comes at about 6,950. Then `PUBLISH`.
  2. Stop it with SIGTERM, and start it again with the same limit.
  3. `DELETE` every 4th article. All of these get `OK`.
  4. `PUBLISH`, wait for the sweep, and `PUT 999999 aspirin`.
- Right answer: `OK` to both. README.md says that a shard that's full of ordinary abstracts can still publish, and takes new articles in place of deleted ones. NOTES.md excepts editions, deleting *most* of the articles, and evenly spread words, and none of those applies. Without step 2, both do get `OK`, and 1,321 more abstracts go in.
- What it did: `PUBLISH` got `ERR full`. After 150 s with no caller it still did, and so did the `PUT`. After a second restart, both worked.
- It did the same at 64M, and at 96M with a fifth deleted. At 256M and 512M `PUBLISH` worked, but deleting 5,105 and 10,974 articles made no room even for that one word. Without step 2, the 256M shard took 3,345 more abstracts. It didn't happen at 1G, with a tenth deleted, or at 256M when the quarter was the lowest-numbered one.

### For the owner to decide
Each of these was tried, and follows the written rules or lies outside them, but could hurt a user.
- **An article that's moved between two shards' `PUBLISH`es is in neither's part of the edition.** After `PUBLISH` on a, `PUT 4` on a, `DELETE 4` on b and `PUBLISH` on b, both counted 0 with the same fingerprint, though some shard had the article throughout. README.md suggests moving articles, and doesn't warn of this.
- **One shard's position is accepted by another,** which then leaves out its own better matches. With a's position, b gave an empty last page, though it had the best match of all.
- **A shard that has never been full can be full after a restart.** At 256M, which holds about 20,300 abstracts, one with 18,500 took no more.
- **A nearly full shard can't follow README.md's steps for upgrading.** With 17,000 abstracts from the third release at 256M, only 227 of the 3,400 with "TNF-α" could be sent again before `ERR full`. With every edition dropped, each `PUBLISH` made room for about 230 more. A full shard refuses even a `PUT` that would change nothing.
- **Full shards may have no room to make the next edition while the last is in use.** With three full peers at 128M and just one edition kept, one's `PUBLISH` got `ERR full` until that edition was dropped.
- **A line break in an abstract saves just the first line.** "BACKGROUND: aspirin." got `OK`, the "RESULTS: bleeding." after it got `ERR syntax`, and the shortened article stayed.
- **More text is missed, with no warning.** `CO2` misses `CO<sub>2</sub>`, and `IL-1beta` misses `IL-1&beta;`, so editors have to remove markup, which README.md doesn't say. `BRCA1` misses "BRCA1基因", and `1000` misses "1,000".
- **More syntax is misread, with no warning.** `tumour$` and `tumour＊` (U+FF0A) aren't prefixes, `#1 AND #2` finds the numbers 1 and 2, and `tumours AND -mice` *requires* mice. In `SEARCH`, `tumour*` misses "tumours", and `tumours NOT mice` finds "tumours of mice".
- **A wrong `--peer` is sent the shard's token,** and if it echoes the line in an error, the token goes into the shard's log.

### What else was tried, and held
- Six editors racing four coordinators, through 225,000 revisions and 22,000 editions, with empty articles, the largest article numbers, and long or non-Latin words. Every summary's digest and every paged list of matches agreed with a model of the confirmed edits.
- Fifteen kills while sweeping, taking articles and receiving a summary. SIGTERM during a long `COUNT` and a load. A data file that couldn't grow, and then could. No confirmed write was lost.
- Peers that were silent, dead, frozen for over two minutes or sending garbage, beside a good one, and a shard as its own peer. A shard that went back to a backup got another fingerprint for a reused number, and recovered after `FORGET`.
- Folders of 17,000 to 20,000 abstracts from builds of three earlier releases, opened under the same memory limit. A search of each one's edition kept its answer, and going back after a new edition was refused.
- Sixty rounds of replacing a fiftieth of the articles and renewing the edition, in which memory and disk stayed level. A shard full of 135,000 titles. 100 editions of 256 shards. A shard's own summary at over 32 MiB, and then just under.
- Thousands of requests on a half-closed connection, a caller who never reads, 40 abandoned searches, and 900 strangers who never finish signing in.
- Malformed and impossible summaries, and an older one that ends after a newer. Each of 584 forms of a Greek letter was the same word as its name.
