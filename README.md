# Literature search shard
One shard of a biomedical literature index, served over TCP. Shards exchange summaries of their word counts and score their own abstracts against the combined counts, so a coordinator can merge their results as if they came from one index, even while articles change.

## Running it
Build it with `stet build`, which writes tmp/main. This starts two shards that are each other's peers. In real use, make each token from 16 random bytes.

```sh
export EDITOR_TOKENS=ed:example-editor-token COORDINATOR_TOKENS=cora:example-coordinator-token
export PEER_TOKENS=north:example-north-token,south:example-south-token
SHARD_TOKEN=example-north-token tmp/main --name north --data data/north --listen 127.0.0.1:7001 --peer 127.0.0.1:7002 &
SHARD_TOKEN=example-south-token tmp/main --name south --data data/south --listen 127.0.0.1:7002 --peer 127.0.0.1:7001 &
```

Each of the three lists has `name:token` pairs. A peer's name there is its `--name`, and it signs in with its `SHARD_TOKEN`. Repeat `--peer` for each peer. Nothing is encrypted, and a shard shows its token to all of its peers, so run them on a network that you trust.

Then load them, make an edition and search it, here from bash:

```bash
ask() {  # port, role, and a line for each request
  exec 3<>"/dev/tcp/127.0.0.1/$1"
  printf '%s\n' "AUTH $2 example-$2-token" "${@:3}" >&3
  timeout 1 cat <&3 | tail -n +2
}
ask 7001 editor 'PUT 1 Aspirin prevents stroke' 'PUT 2 Warfarin after stroke'
ask 7002 editor 'PUT 3 Aspirin and bleeding' 'PUT 4 Aspirin in children'
ask 7001 coordinator PUBLISH    # OK north:2
ask 7002 coordinator PUBLISH    # OK south:2
ask 7001 coordinator 'EDITION monday north:2 south:2' 'SEARCH monday 1 - aspirin stroke'
```
```text
OK f6ed63d2007afcdd38d4232be9700148
OK 1 f6ed63d2007afcdd38d4232be9700148 693147180 1:1049822123:100e1e66702599516bbe294e78fff5c2
1 1049822123
```

## Upgrading
The first release read ™ and ℠ as the letters "tm" and "sm", so it saved `Keytruda™` as the word `keytrudatm`. Its data still opens, and its articles keep the words that they were saved with.
- **Articles with ™ or ℠ need sending again** before they can be found by those names. Then `PUBLISH` and make a new edition. A `PUT` makes a new revision only if the words differ, so it's safe to send every article.
- **All shards need this release before their scores for such names agree.**
- An older edition gives the same answers as before to any query without ™ or ℠. Queries are split by the new rule in every edition, so there `Keytruda™` means `keytruda`, and an article that was saved with the sign is found by `keytrudatm`.

## The protocol
A request is a line of UTF-8, of up to 64 KiB. The first is `AUTH role token`, where the role is `editor`, `peer` or `coordinator`. A reply is `OK …` or `ERR reason`, and [src/refusal.stet](src/refusal.stet) explains each reason and says which ones close the connection. A write is confirmed only once it's on disk. After `ERR down` or no reply, send it again, since no request does its work twice.

| Role | Request | Reply | What it does |
|-|-|-|-|
| editor | `PUT article text` | `OK revision` | Adds or replaces an abstract. `article` is a number, such as a PMID |
| editor | `DELETE article` | `OK revision` | Removes one |
| peer | `SUMMARY number articles total-words`, then lines of `word articles-with-it` in byte order, then `END` | `OK` | Replaces that peer's summary, if the number is higher |
| peer, coordinator | `SHARDS` | `OK n`, then n lines of `shard:number articles total-words digest` | Lists each shard's newest summary |
| coordinator | `PUBLISH` | `OK shard:number` | Summarizes this shard's articles, numbered by their revision, and starts delivering that to its peers |
| coordinator | `EDITION name shard:number…` | `OK fingerprint` | Combines those summaries, one of which is this shard's |
| coordinator | `SEARCH edition size position words…` | `OK n fingerprint bound position`, then n lines of `article score` | Gives a page of up to `size` matches. The first position is `-` |
| coordinator | `EDITIONS` | `OK n`, then n lines of `name fingerprint shard:number…` | Lists the editions |
| coordinator | `DROP edition` | `OK` | Drops an edition, and frees what only it needed |
| coordinator | `FORGET shard` | `OK` | Forgets a peer that no edition uses, so that it can retire or start its numbers again |

**To coordinate,** send `PUBLISH` to every shard, and then the same `EDITION` to each. After `ERR not_received`, wait and try again. After `ERR stale`, somebody has published since, so start over with a new name. Merge only the pages that have the same fingerprint.

An article matches if it has any of the query's words. Its score is BM25 (k1 = 1.2, b = 0.75) in whole billionths. Matches come by falling score, and then by rising article number. `bound` is the score of the best match that's left, and it and `position` are `-` if there's none. So a merged match is in its final place once it scores above every shard's bound.

## How sure it is
**Proved**
- Given a query's scores, a reader who follows the positions to the end is shown every match exactly once, whatever the pages' sizes. Each page is in order, only the last is short, and the bound is the best score that's left. Working out the scores, and writing and parsing a position, are only tested.
- A summary with a higher number becomes its shard's newest, exactly as it was parsed, and leaves other shards' alone. A late or repeated one changes nothing. A new edition is made only from shards' newest summaries. Adding them up is only tested.
- The test that decides whether to keep an old version of an article keeps any that a published revision has, or that a later one could.
- What a word adds to a score is at most 2.2 times its rarity, and working that out from the rarity can't overflow.

**Checked on every write,** which saves nothing if it fails: no edition, none of its summaries and none of its articles is changed, or removed while it's in use.

**Only tested**
- An article scores the same on any shard. Two real shards, with generated edits, moves and crashes, give exactly the scores of one that holds everything, and agree with a plain model of BM25.
- Confirmed writes survive crashes, power failures and a full disk, and callers who act at once don't disturb each other.
- A name is found, and scores the same, whether it's followed by ™, ℠, ® or a space. Every other character is split as in the first release, and an edition that it saved keeps its answers to queries without ™ or ℠.
- Splitting words, checking summaries, delivering them to peers, and who may do what.

## Size
The index is in memory. On four cores, a shard with 200,000 abstracts of 200 words took 1.5 GB and 23 s to start. It loaded 700 abstracts a second, and two shards published and exchanged summaries in 3 s. A search scores every match, which took 15 ms for two ordinary words and 0.3 s with a word that every abstract has. NOTES.md lists the limits.
