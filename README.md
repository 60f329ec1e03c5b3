# Literature search shard
This is a TCP server that holds one part, or shard, of an index of biomedical abstracts. A word that's rare on one shard may be common on another, so the shards share their word counts, and each scores its own abstracts against the combined counts. Their results can then be merged as if they came from one index, even while articles change.

## How it works
A shard has three kinds of caller. An **editor** adds and deletes articles, a **peer** is another shard, and a **coordinator** searches all of the shards and merges their results.

- A **revision** is a shard's articles as they stood after some number of edits. A new shard is at revision 0, and each edit that changes something adds one.
- A **summary** describes one revision. It says how many articles there are, how many words they have in all, and how many of them have each word. A shard makes one and sends it to its peers when a coordinator tells it to publish. `north:2` is the summary of the shard north at revision 2.
- An **edition** is a set of summaries, one from each shard, under a name that a coordinator gives it. Every search is made in an edition, and sees the articles and counts that those summaries describe. So later edits are found only in a later edition.
- A **fingerprint** is a hash of an edition's summaries, and of its way of splitting a query into words. Two shards' scores can be compared if they come with the same fingerprint.
- Matches come a page at a time, best first. A page's **bound** is the score of the best match that's left, and its **position** is a text that you send back to get the next page.

## Running it
This example searches two shards as one index. Run `stet build`, which writes tmp/main, and then run each block in turn, in one bash shell in this folder.

**Start two shards** that are each other's peers. In real use, make each token from 16 random bytes.

```bash
export EDITOR_TOKENS=ed:example-editor-token COORDINATOR_TOKENS=cora:example-coordinator-token
export PEER_TOKENS=north:example-north-token,south:example-south-token
data=$(mktemp -d)
SHARD_TOKEN=example-north-token tmp/main --name north --data "$data/north" --listen 127.0.0.1:7001 --peer 127.0.0.1:7002 &
north=$!; sleep 2
SHARD_TOKEN=example-south-token tmp/main --name south --data "$data/south" --listen 127.0.0.1:7002 --peer 127.0.0.1:7001 &
south=$!; sleep 2
```
```text
listening on 127.0.0.1:7001
listening on 127.0.0.1:7002
```

Each also logs that it's starting with no data, and warns about `DATA_THERE` and `BACKUP_SENT`. That's as it should be here, and [Settings](#settings) explains both.

**Load two articles into each.** `ask` signs in on a new connection, sends some requests, and prints the replies until a second passes without one. So its first line is always `OK` and the caller's name. The reply to a `PUT` is the new revision.

```bash
ask() {  # port, role, and a line for each request
  exec 3<>"/dev/tcp/127.0.0.1/$1"
  printf '%s\n' "AUTH $2 example-$2-token" "${@:3}" >&3
  while read -r -t 1 line <&3; do echo "$line"; done
}
ask 7001 editor 'PUT 1 Aspirin prevents stroke' 'PUT 2 Warfarin after stroke'
ask 7002 editor 'PUT 3 Aspirin and bleeding' 'PUT 4 Aspirin in children'
```
```text
OK ed
OK 1
OK 2
OK ed
OK 1
OK 2
```

**Have each publish its summary.**

```bash
ask 7001 coordinator PUBLISH
ask 7002 coordinator PUBLISH
```
```text
OK cora
OK north:2
OK cora
OK south:2
```

**Make the same edition on both.** They reply with the same fingerprint.

```bash
ask 7001 coordinator 'EDITION monday north:2 south:2'
ask 7002 coordinator 'EDITION monday north:2 south:2'
```
```text
OK cora
OK 577c8b7c975da497a6ba36638c9cdd9a
OK cora
OK 577c8b7c975da497a6ba36638c9cdd9a
```

**Ask each for a page of one match.** The `-` asks for the first page. A reply has the number of matches, the fingerprint, the bound and the position, and then a line with each match's article and score.

```bash
ask 7001 coordinator 'SEARCH monday 1 - aspirin stroke'
ask 7002 coordinator 'SEARCH monday 1 - aspirin stroke'
```
```text
OK cora
OK 1 577c8b7c975da497a6ba36638c9cdd9a 693147180 1:1049822123:81f6befa5f05ac4f44ddb24fec69aef5
1 1049822123
OK cora
OK 1 577c8b7c975da497a6ba36638c9cdd9a 356674943 3:356674943:81f6befa5f05ac4f44ddb24fec69aef5
3 356674943
```

**Merge the pages by their bounds.** A match is in its final place once it scores above every shard's bound. Article 1 scores above both, so it comes first. Article 3 has to wait, since north's bound of 693147180 says that north has a better match left. So follow north's position:

```bash
ask 7001 coordinator 'SEARCH monday 1 1:1049822123:81f6befa5f05ac4f44ddb24fec69aef5 aspirin stroke'
```
```text
OK cora
OK 1 577c8b7c975da497a6ba36638c9cdd9a - -
2 693147180
```

The `- -` says that north has nothing left. Article 2 scores above south's bound, so it comes second. Article 3 only equals that bound, so follow south's position too:

```bash
ask 7002 coordinator 'SEARCH monday 1 3:356674943:81f6befa5f05ac4f44ddb24fec69aef5 aspirin stroke'
```
```text
OK cora
OK 1 577c8b7c975da497a6ba36638c9cdd9a - -
4 356674943
```

Neither shard has any more. Of two equal scores the lower article number comes first, so the merged order is 1, 2, 3, 4.

**Run a reviewer's [search strategy](#search-strategies),** and count its matches on each shard. Its pages are merged in the same way. The last line stops the shards.

```bash
strategy='(aspirin OR warfarin) AND ("prevent* stroke" OR (bleed* NOT children))'
ask 7001 coordinator "FIND monday 10 - $strategy" "COUNT monday $strategy"
ask 7002 coordinator "FIND monday 10 - $strategy" "COUNT monday $strategy"
kill $north $south
```
```text
OK cora
OK 1 577c8b7c975da497a6ba36638c9cdd9a - -
1 2253794927
OK 577c8b7c975da497a6ba36638c9cdd9a 1
OK cora
OK 1 577c8b7c975da497a6ba36638c9cdd9a - -
3 1560647747
OK 577c8b7c975da497a6ba36638c9cdd9a 1
```

### Settings
| Setting | What it's for |
|-|-|
| `--name` | It's what peers and coordinators call this shard. A data folder keeps the name that it was first started with. |
| `--data` | The shard saves everything in this folder. |
| `--listen` | Callers connect to this host and port. |
| `--peer` | The shard sends its summaries to this host and port. Repeat it for each peer. |
| `EDITOR_TOKENS`, `COORDINATOR_TOKENS`, `PEER_TOKENS` | Each lists that role's callers as `name:token` pairs, with commas between them. A peer's name is its `--name`. |
| `SHARD_TOKEN` | The shard signs in to its peers with this token. It's required with `--peer`. |
| `STET_MEMORY` | This is the memory limit, such as `2G`. Without it, the limit is all that the container or the machine has. |
| `DATA_THERE` | A shard starts empty if its folder has no data, even if `--data` was just mistyped or a disk isn't mounted. After the first start, set this to `1`, and it refuses to start instead. |
| `BACKUP_SENT` | A shard warns if it knows of no backup on another machine. `stet deploy backup` writes a program, out/backup, that copies a running shard's data. Set this to the folder where `out/backup send` writes its receipt, or to `none` if the data needs no backup. |

## The protocol
A request is a line of UTF-8, which ends with LF or CR LF. The first is `AUTH role token`, where the role is `editor`, `peer` or `coordinator`. A reply is `OK …` or `ERR reason`, and its lines end with LF. [src/refusal.stet](src/refusal.stet) explains each reason, and says which ones close the connection. A write is confirmed only once it's on disk. After `ERR down` or no reply, send it again, since no request does its work twice. [`ERR full`](#after-err-full) is different.

| Role | Request | Reply | What it does |
|-|-|-|-|
| editor | `PUT article text` | `OK revision` | Adds or replaces an abstract. `article` is a number, such as a PMID |
| editor | `DELETE article` | `OK revision` | Removes one |
| peer | `SUMMARY number articles total-words`, then lines of `word articles-with-it` in byte order, then `END` | `OK` | Replaces that peer's summary, if the number is higher |
| peer, coordinator | `SHARDS` | `OK n`, then n lines of `shard:number articles total-words digest` | Lists each shard's newest summary |
| coordinator | `PUBLISH` | `OK shard:number` | Summarizes this shard's articles, numbered by their revision, and starts delivering that to its peers |
| coordinator | `EDITION name shard:number…` | `OK fingerprint` | Combines those summaries, one of which is this shard's |
| coordinator | `SEARCH edition size position words…` | `OK n fingerprint bound position`, then n lines of `article score` | Gives a page of up to `size` matches. The first position is `-` |
| coordinator | `FIND edition size position expression` | As for `SEARCH` | Gives a page of the articles that satisfy the expression |
| coordinator | `COUNT edition expression` | `OK fingerprint n` | Counts them, on this shard |
| coordinator | `EDITIONS` | `OK n`, then n lines of `name fingerprint shard:number…` | Lists the editions |
| coordinator | `DROP edition` | `OK` | Drops an edition, and frees what only it needed |
| coordinator | `FORGET shard` | `OK` | Forgets a peer that no edition uses, so that it can retire or start its numbers again |

**To coordinate,** send `PUBLISH` to every shard, and then the same `EDITION` to each. After `ERR not_received`, wait and try again. After `ERR stale`, somebody has published since, so start over with a new name. Merge only the pages, and add up only the counts, that have the same fingerprint.
- **Give each shard its own position.** A position marks a place in the merged order, so a shard accepts another's, and then leaves out its own matches before that place.
- **Don't move articles while the shards are being published.** One that's moved between two shards' `PUBLISH`es may be missed by the edition, or counted twice.
- **Drop the editions that you've finished with.** None expires, and a deleted or retracted article is still found in those that had it.

In `SEARCH`, an article matches if it has any of the query's words. Its score is BM25 (k1 = 1.2, b = 0.75) in whole billionths. Matches come by falling score, and then by rising article number. The bound and the position are `-` if no match is left.

### Words
A word is a run of letters and digits, so "IL-6" is `il` and `6`, and "10⁶" is `10` and `6`. It has no case or accents, so `loken` finds "Løken" and `GIESSEN` finds "Gießen". A Greek letter is read as its English name, so `TNF-alpha` and `TNF-α` each find both spellings. There's no stemming, and there are no stop words. NOTES.md has the whole rule, and [some spellings are missed](#spellings-that-are-missed).

### Search strategies
A reviewer's search strategy is written as an expression. `FIND` and `COUNT` take one, and work on any edition, however old.

| Write | To match an article that has |
|-|-|
| `IL-6`, `"il 6"` or `“IL 6”` | those words next to each other, in order |
| `tumour*` | any word that begins with `tumour`, itself included |
| `"randomi* controlled trial*"` | such words in a phrase |
| `a AND b AND c` | all of them |
| `a OR b OR c` | any of them |
| `a NOT b NOT c` | the first, and none of the others |
| `(a OR b) AND c` | either of the first two, and the third. Mixing operators always needs parentheses |

A term is the text between two double quotes, or a run without quotes, parentheses or white space, and it's split into [words](#words). A `*` may end any of the parts that white space separates. An operator has to be unquoted and in capitals. Anything else, such as `aspirin trial`, `NOT mice`, `tum*r` or an expression that's [too large](#sizes-and-times), gets `ERR bad_query`, which leaves the connection open. The invisible characters U+200C, U+200D, U+2060 and U+FEFF are dropped before any of these rules apply, except in [the oldest editions](#upgrading), where they end a word.

**Other databases' syntax gets `ERR bad_query`,** in every edition, if:
- the expression has `?`, `$`, `#` or `＊` (U+FF0A) anywhere, even between quotes, as in `tumo?r` or `#1 AND #2`
- an unquoted term has `[`, `]` or `:`, begins with `-`, or ends with `.` or `/`, as in `mice[tiab]`, `-mice` or `Aspirin/`

So `"[18F]FDG"` and `"1:2"` need their quotes. **Other foreign syntax is still read as words,** with no warning, so `mice.tw` is the phrase `"mice tw"`. `SEARCH` has no syntax, and reads everything as words.

A match's score adds up the distinct words and prefixes of the terms that aren't within the right side of any `NOT`, whether or not their own term matched. A word adds what it does in `SEARCH`. A prefix scores as one word, which occurs wherever any of its words does, and is as rare as the commonest of them over the edition's shards. `tumour` and `tumour*` both add.

A position from `FIND` works only in `FIND`, with the same fingerprint and expression, though its spacing, quoting and spelling may differ.

### After `ERR full`
The shard is short of memory, disk or connections. The request changed nothing, the connection is closed, and no request that followed it there was run. Other requests may have been using the room, so connect again and retry after a pause. If that fails too, don't keep trying, but make room:
1. **`DROP` the editions that you don't need.** Each keeps its summaries and its old articles in memory. This is the usual cure for a `PUBLISH`, `EDITION`, `SUMMARY`, `SEARCH`, `FIND` or `COUNT`, and needs no restart.
2. **For a `PUT`, delete articles** or move them to another shard. Their room is freed after the next `PUBLISH`, once no edition has them. Delete up to a quarter at a time, and allow a while for them to be removed, or longer if the shard is being searched.
3. **Otherwise free some disk if that's full, or restart with a higher `STET_MEMORY`.** The shard may have too many different words to summarize, or too many matches to rank. If you've just deleted most of its articles, the restart alone may do.

A request that runs out of memory when its change may already have been saved gets `ERR down`.

## Limits
### Sizes and times
- A request's line, and so an abstract, may have up to 64 KiB.
- An article's number is from 1 to 2^53 - 1.
- A shard's or an edition's name is 1 to 64 ASCII letters, digits, `-`, `_` or `.`.
- A page's size is from 1 to 1,000 matches.
- An expression may have 1,000 terms, and parentheses 32 deep.
- A shard may have 100 editions, each of up to 256 shards.
- A summary may have 10^10 articles, 10^14 words and 32 MiB of lines, which is about two million different words. `PUT` doesn't check this, so with more, `PUBLISH` gets `ERR too_long` until enough articles are deleted.
- A connection is closed with no reply after five idle minutes, or if a request takes over two minutes to arrive.

### Spellings that are missed
- **Editors must remove markup and line breaks from an abstract.** Tags and entities are read as words, so `CO2` misses `CO<sub>2</sub>`. A line break ends the request, so only the first line is saved.
- **Punctuation only ends a word.** So `CD4+` and `CD4−` are one word, `cd4`, and `1000` misses "1,000". A phrase matches across punctuation, even the end of a sentence.
- **A footnote mark joins its word,** since it can't be told from the ² of "Ca²⁺". So "aspirin¹" is `aspirin1`, and `aspirin` doesn't find it.
- **μ stays as it is,** since it usually means micro, and "µg" mustn't become `mug`. So `mu-opioid` doesn't find "μ-opioid". Search for `mu-opioid OR μ-opioid`.
- **A Greek letter's name stays within its word,** so "NF-κB" is `nf` and `kappab`. `NF-kappa` and `NF-kappaB` differ: the first finds "NF-kappa B", and the second finds "NF-κB". `NF-kappa*` finds both. In the same way, `IFN-gamma` misses "IFNγ".
- **A character that only looks like a Greek letter isn't read as one.** `deltaF508` misses "∆F508" (U+2206, which is no part of a word), `TNF-alpha` misses "TNF-ɑ" (U+0251), and `TGF-beta1` misses "TGF-ß1". Search for `deltaF508 OR F508`, `TNF-alpha OR TNF-ɑ` and `TGF-beta1 OR TGF-ß1`.

### Memory
- **The whole index is in memory, and a shard is full at 45% of its limit.** The rest is kept for publishing and searching. A full shard refuses any `PUT` that would change something, until you [make room](#after-err-full). At 256M it holds about 20,000 abstracts of 200 words.
- **A restart can leave a nearly full shard full.**
- **A nearly full shard takes few changed articles between `PUBLISH`es.** An article's old words stay in memory until the next `PUBLISH`, and for as long as an edition has them.
- **Deleting doesn't always make room.** Nothing limits what editions and peers' summaries take of the rest of the memory. Under a limit of less than 64M, the program's own code can use it up too. And if the articles' words are evenly spread over the index, deleting only some may make no room.

### Trust and saved data
- **Nothing is encrypted, and peers are trusted,** so run the shards on a network that you trust. A shard shows its one token to all of its peers, and whoever has it can speak for that shard.
- **A wrong `--peer` is sent the shard's token.** If it repeats the token in its reply, the token also goes into the shard's log.
- **A data file that's cut short after a crash is accepted.** The shard starts without the writes that were cut off, even though it had confirmed them.
- **A data folder that's replaced under a running shard isn't noticed.** Later writes are confirmed, but aren't in the new folder. Stop the shard before you restore a backup.

### Speed
On four cores, a shard with 200,000 abstracts of 200 words took 1.5 GB and 23 s to start. It loaded 700 abstracts a second, and two shards published and exchanged summaries in 3 s. A search scores every match, which took 15 ms for two ordinary words, 0.3 s with a word that every abstract has, and about 6 s with a whole abstract as the query.

`FIND` and `COUNT` add nothing to the index, and read each article that could match once for each page or count. With 50,000 abstracts, that took 40 ms for three ordinary words joined by `AND`, and 0.1 s by `OR`, which is ten times what `SEARCH` takes. A prefix of nearly every word took 0.4 s, and 1,000 common words, prefixes or three-word phrases took 0.6 to 3 s. The slowest that was tried, 250 phrases of 75 very wide prefixes, took 30 s. Other requests are served meanwhile, though on a full shard a `PUT` may wait for them.

## Upgrading
Releases are told apart by how they split text into words, and three came before this one. Each row says what differs from the row above.

| Release | How it splits text | Its name in src/words.stet |
|-|-|-|
| First | ™ and ℠ are read as letters, so "Keytruda™" is `keytrudatm`. | Its editions now use `v1`. |
| Second | ™ and ℠ end a word. | `v1` |
| Third | "Løken" is `loken`, and "10⁶" is two words. Invisible characters are dropped, and Ⓡ, 🅪, 🅫 and 🅬 end a word. | `v2` |
| This one | A Greek letter is read as its name. | `v3` |

An earlier release's data still opens, and its articles keep the words that they were saved with until they're sent again. No request says which release saved an article, so if you don't know, send them all.
- **Send an article again if it has any of these,** and then `PUBLISH` and make a new edition. Until then a new edition misses it by those words, even if the query spells them as the article does. A `PUT` makes a new revision only if the words differ, so it's safe to send every article. One whose words are the same gets `OK` even from a full shard.
  - a Greek letter from α to ω other than μ, in either case, with any accent, or as a sign such as ϰ, 𝛂 or the ohm sign, if any earlier release saved it
  - any of the following, if the first or second release saved it:
    - ø, ł, đ, ð, ħ, ı, ß, æ, œ or þ, in either case, with any accent, or as a sign such as ℏ
    - the invisible U+200C, U+200D, U+2060 or U+FEFF
    - a superscript digit or a fraction sign straight after one of 0 to 9, as in `10⁶` or `2½`
    - Ⓡ, 🅪, 🅫 or 🅬
  - ™ or ℠, if the first release saved it, which read `Keytruda™` as `keytrudatm`
- **An edition that's already saved keeps its fingerprint, its positions and its answers,** since it goes on splitting queries as its own release did. So there `TNF-alpha` still misses "TNF-α", and in one from the first or second release, `loken` misses "Løken". There are three exceptions. In an edition from the first release, `Keytruda™` now means `keytruda`. Every edition refuses [other databases' syntax](#search-strategies). And one from the third release or later drops invisible characters anywhere in an expression.
- **Upgrade every shard before you make the next edition.** A new edition never has a fingerprint that an earlier release would give, so their pages can't be merged. Summaries still pass between them.
- **Take a backup if you may go back.** An earlier release refuses a data folder once a new edition has been saved in it.

## How sure it is
The main proofs are in [src/proofs/answers.stet](src/proofs/answers.stet) and [src/proofs/strategies.stet](src/proofs/strategies.stet). They take the store's word for what its tables do. Unless they say otherwise, they cover only calls that don't panic or run out of memory or disk. An article's words are the ones that it was saved with, so after an [upgrade](#upgrading) two copies of one abstract may have different words.

**Proved about searching.** The first three start from the articles that the index finds for a word. That it finds the right ones, with the right counts, is only tested, because a proof can't follow a walk of that index. A query is split in its edition's way, but which words that gives, for a query or an abstract, is only tested.
- An article's score for a query is BM25, worked out from its words at the edition's revision and the sum of the edition's summaries, each counted once, and from nothing else. That the logarithm in a word's rarity is accurate is only tested.
- On two shards whose editions have the same fingerprint, an article with the same words has the same score for any query, unless two different texts have the same 128-bit hash.
- A reader who follows the positions to the end is shown every match exactly once, best first, whatever the pages' sizes and whatever is edited, sent or swept in between, so long as the edition isn't dropped. Only the last page is short, and the bound is the best score that's left.
- A search's reply has exactly its page's matches, bound and position, and that position reads back as it was written.
- Having a word more often never lowers what it adds to a score, and being longer never raises it. It adds at most 2.2 times its rarity, and working that out can't overflow.

**Proved about `FIND` and `COUNT`.** These start from the parsed expression. Parsing it is only tested, and so are two things that they rely on: that the index misses no article with a word or a prefix, and that a prefix's commonest word is counted rightly.
- A reviewer who follows the positions to the end is shown every article of the edition that satisfies the expression exactly once, best first, and no other, whatever is edited, sent or swept in between, so long as the edition isn't dropped. `COUNT` says how many that is.
- A match's score is the sum that Search strategies describes.
- On two shards whose editions have the same fingerprint, an article with the same words matches and scores the same, with the same exception for the hash.
- Single words joined by `OR` get exactly the matches and scores that `SEARCH` gives those words.

**Proved about summaries and editions**
- Looking a word up in a summary gives the count on its line, or 0 if it has no line. A peer's summary is only used once its `END` has been read. That it has every line that was sent is only tested.
- A summary with a higher number becomes its shard's newest, exactly as it was parsed, and leaves other shards' alone. The one that it replaces is gone, unless an edition has it. A late or repeated one changes nothing.
- A new edition is made just when its name is free, its summaries are their shards' newest, and there are fewer than 100 editions. Otherwise nothing changes, and a refusal gives a true reason. A request that leaves this shard out is always refused. It's only tested that one that includes it never gets `ERR own_shard`.
- Two editions have the same fingerprint just when they have the same shards, numbers and counts and split queries in the same way, with the same exception for the hash. A new edition always splits queries in this release's way.

**Proved of every change,** whether a request or the sweeper makes it. A new shard's data starts out consistent and each change keeps it so, but nothing checks that of a data folder as it's opened.
- No edition is altered, and nor is any summary. An edition's summaries stay for as long as it does.
- Every revision that's published, or still could be, has the articles that it had. A `PUT` or `DELETE` changes just its own article, in a new revision.
- The rules on editions and their articles are also checked on every write, which saves nothing if it fails.

**Proved about callers.** That signing in finds the right caller is only tested. A caller is whoever has the token, and a shard's peers all have its token.
- Only an editor changes articles, and only a coordinator publishes, forgets a peer, or makes, drops, searches or counts in an edition. The check on roles never refuses a role's own requests.
- A peer's summary is saved only under its own name, with the number and counts that were read. `EDITION`, `DROP` and `FORGET` act only on what they name.
- A write is confirmed only after the store has taken it. The proved part is that `OK` waits for the store to save. That the requested change is part of what's saved is only tested. For `PUBLISH`, both are only tested.

**Only tested**
- The index finds the right articles for a word at each revision, and this shard's own summary has its articles' true counts. Both are compared with a plain copy of the articles, through generated edits and sweeps.
- Two real shards, with generated edits, moves, queries, expressions and crashes, give exactly the scores of one that holds everything, and agree with a plain model of matching and BM25.
- Confirmed writes survive crashes, power failures and a full disk, and callers who act at once don't disturb each other.
- A shard that's full of ordinary abstracts can still search and publish, and confirms a `PUT` that changes nothing. With no edition kept, it publishes and takes new articles after up to a quarter are deleted, whether or not it was restarted or searched, and publishes once it's filled again. That's tested from 64M to 256M, and [Memory](#memory) says where it stops.
- A request that runs out of memory gets a reply, and after `ERR full` nothing has changed, even when many callers crowd the shard at once.
- A position is refused for other words, another expression or another fingerprint, and doesn't pass between `SEARCH` and `FIND`.
- A name is found, and scores the same, whether it's followed by a trademark sign or a space, and whether or not it's spelled plainly. In a new edition, an article that this release saved is found, counted and scored the same, whether it or the query has a Greek letter other than μ, or its name. Every character that Upgrading doesn't list is split as in the first release.
- Other databases' syntax is refused, and invisible characters are dropped, as Search strategies says.
- Editions that earlier releases saved keep their answers, as Upgrading says, and a summary may still have their articles' words.
- Tests also cover splitting words, parsing the rest of a request, refusing bad summaries, delivering summaries to peers, removing old articles and closing slow or idle connections.
